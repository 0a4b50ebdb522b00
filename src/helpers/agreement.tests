// Checks that all that the server reports agrees with the model.
import random { Rng }
import time
import server/scenarios { Reply }
import ../call { Call }
import ../model { Line, Option, Period, Verdict }
import ../name { Name }
import ./drawn { drawn_names }
import ./replies { has_field, next_of }
import ./samples { hour_us, release_us }
import ./service { admin }

// ## What should come back

fn moment(micros: Int) -> Text {
  time.format(Moment.checked_from_micros(micros) else panic("it's in 1970"))
}

fn number(name: Str, digits: Str) -> Text { "\"{name}\":{digits}" }

fn totals_json(period: Period) -> Text {
  var members: List<Text> = [
    number("requests", "{period.requests}"),
    number("excluded_requests", "{period.excluded}"),
    number("wait_us", "{period.blamed.size}"),
  ]

  for percent in [50, 90, 99] {
    if period.percentile(percent) is some(us) { members.push(number("p{percent}_us", "{us}")) }
  }

  if period.cutoff_us is some(us) { members.push(number("cutoff_us", "{us}")) }
  if period.faster is some(count) { members.push(number("faster_requests", "{count}")) }

  members.join(",")
}

fn share_json(period: Period, line: Line) -> Text {
  [
    number("delay_us", "{period.delay_us(line)}"),
    number("mean_us", "{period.mean_us(line)}"),
    number("percent", "{period.percent(line)}"),
  ].join(",")
}

fn shift_json(before: Period, after: Period, line: Line) -> Text {
  var members = List<Text>()
  if before.requests > 0 { members.push(object("before", share_json(before, line))) }
  if after.requests > 0 { members.push(object("after", share_json(after, line))) }
  if members.size == 2 {
    mean = number("mean_us", "{after.mean_us(line) - before.mean_us(line)}")
    points = number("percentage_points", "{after.percent(line) - before.percent(line)}")
    members.push(object("change", "{mean},{points}"))
  }

  members.join(",")
}

fn object(name: Str, members: Str) -> Text { "\"{name}\":\{{members}\}" }

fn list_json(lines: [Line], members: fn(Line) -> Text) -> Text {
  "[" + lines.map(line => "\{\"name\":\"{line.name()}\",{members(line)}\}").join(",") + "]"
}

fn ranking_json(period: Period, team: Text?) -> Text {
  lines = model.lines(period.blamed, team).sorted_by(line => -period.delay_us(line))
  list_json(lines, line => share_json(period, line))
}

fn shifts_json(before: Period, after: Period, team: Text?) -> Text {
  has_change = before.requests > 0 and after.requests > 0
  lines = model.lines(before.blamed + after.blamed, team)
    .sorted_by(line => if has_change { before.mean_us(line) - after.mean_us(line) } else { 0 })

  list_json(lines, line => shift_json(before, after, line))
}

// ## Comparing the two

fn check_request(id: Str, calls: [Call], verdict: Verdict) {
  reply = admin().get("/requests/{id}")
  expect reply.int_at("call_count") == calls.size and reply.text_at("status") == verdict.status
  expect reply.text_at("started_at") == moment(verdict.start_us)

  var shown = List<Text>()
  for i in 0..reply.int_at("chain.size") {
    label =
      ["call_id", "team", "operation"].map(name => reply.text_at("chain.{i}.{name}")).join(" ")
    for micros in reply.int_at("chain.{i}.start_us")..reply.int_at("chain.{i}.end_us") {
      shown.push("{micros - verdict.start_us} {label}")
    }
  }

  expect shown == List.filled_by(verdict.blamed.size, i => {
    "{i} {verdict.blamed[i].id} {verdict.blamed[i].team} {verdict.blamed[i].operation}"
  })
}

fn check_rankings(period: Period, teams: [Name], query: Str) {
  expect admin().get("/teams?{query}").body
    == "\{{totals_json(period)},\"teams\":{ranking_json(period, none)}\}"

  for team in teams {
    var members: List<Text> = [totals_json(period)]
    if period.requests > 0 {
      members.push(object("share", share_json(period, Line { team })))
    }

    expect admin().get("/teams/{team}?{query}").body
      == "\{{members.join(",")},\"operations\":{ranking_json(period, team)}\}"
  }
}

// The pages are short, so that they often end among ties.
fn check_delays(verdicts: Map<Text, Verdict>, period: Period, line: Line, query: Str) {
  operation = if line.operation is some(name) { "&operation={name}" } else { "" }
  path = "/delays?team={line.team}{operation}&limit=2&{query}"

  var page = admin().get(path), shown = List<Text>(), total_us = 0
  loop {
    for i in 0..page.int_at("items.size") {
      fields = ["id", "started_at", "duration_us", "delay_us"]
      shown.push(fields.map(name => page.text_at("items.{i}.{name}")).join(" "))
      total_us += page.int_at("items.{i}.delay_us")
    }

    page = admin().get("{path}&after={next_of(page) else break}")
  }

  expect total_us == period.delay_us(line)
  expect shown == model.delays(verdicts, period, line).map(each => {
    "{each.id} {moment(each.start_us)} {each.duration_us} {each.delay_us}"
  })
}

fn check_release(before: Period, after: Period, teams: [Name], query: Str) {
  reply = admin().get("/releases/1/teams?hours=1&{query}")
  check_sides(reply, before, after)
  expect reply.json_at("teams") == shifts_json(before, after, none)

  for team in teams {
    own = admin().get("/releases/1/teams/{team}?hours=1&{query}")
    check_sides(own, before, after)
    expect own.json_at("share") == "\{{shift_json(before, after, Line { team })}\}"
    expect own.json_at("operations") == shifts_json(before, after, team)
  }
}

fn check_sides(reply: Reply, before: Period, after: Period) {
  expect reply.json_at("before") == "\{{totals_json(before)}\}"
  expect reply.json_at("after") == "\{{totals_json(after)}\}"

  changes = [50, 90, 99].filter_map(percent => {
    change_us = (try after.percentile(percent)) - (try before.percentile(percent))
    number("p{percent}_us", "{change_us}")
  })

  if changes.is_empty() {
    expect not has_field(reply, "change")
  } else {
    expect reply.json_at("change") == "\{{changes.join(",")}\}"
  }
}

// The server has to have one release, at `release_time`.
pub fn check_everything(
  arrived: Map<Text, List<Call>>,
  edit rng: Rng,
  teams: [Name] = drawn_names,
) {
  var verdicts = Map<Text, Verdict>()
  for id, calls in arrived {
    verdict = model.verdict(calls)
    check_request(id, calls, verdict)
    verdicts[id] = verdict
  }

  (percent, least_us) = (1 + rng.below(100), rng.below(17))
  check_reports(verdicts, teams, :all, "", edit rng)
  check_reports(verdicts, teams, :slowest(percent), "slowest={percent}", edit rng)
  check_reports(verdicts, teams, :min_duration_us(least_us), "min_duration_us={least_us}", edit rng)
}

fn check_reports(
  verdicts: Map<Text, Verdict>,
  teams: [Name],
  option: Option,
  query: Str,
  edit rng: Rng,
) {
  ever = model.period(verdicts.values(), 0, 2 * release_us, option)
  before = model.period(verdicts.values(), release_us - hour_us, release_us, option)
  after = model.period(verdicts.values(), release_us, release_us + hour_us, option)
  check_release(before, after, teams, query)

  for (period, window) in [
    (ever, ""),
    (before, "from={moment(before.from_us)}&to={moment(before.to_us)}&"),
  ] {
    check_rankings(period, teams, "{window}{query}")

    (team, operation) = (teams[rng.below(teams.size)], drawn_names[rng.below(drawn_names.size)])
    check_delays(verdicts, period, Line { team }, "{window}{query}")
    check_delays(verdicts, period, Line { team, operation }, "{window}{query}")
  }
}
