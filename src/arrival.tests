// Sends drawn requests in shuffled, split, repeated and simultaneous uploads, and compares all that
// the server then reports with the model.
import keys
import random { Rng }
import tasks
import time
import server/scenarios { Reply }
import ./call { Call, Name }
import ./helpers/replies { has_field, next_of }
import ./helpers/service { admin, rename, send, test_keys, with_server }
import ./model { History, Line, Option, Period, Verdict }

with scenarios
with Keys, keys.KeyChecks = test_keys()

const hour_us = 3_600_000_000
const release_us = 48 * hour_us

// Requests start within microseconds of these, which are where the windows meet.
const edges_us = [release_us - hour_us, release_us, release_us, release_us + hour_us]

// Teams, operations and ids draw on the same names, so that only their place tells them apart.
const names: List<Name> = ["c0", "c1", "c2"]

// ## What's sent

fn draw_calls(edit rng: Rng) -> List<Call> {
  base_us = edges_us[rng.below(edges_us.size)] - 2
  count = 1 + rng.below(8)

  var calls = List<Call>()
  for at in 0..count {
    start_us = base_us + rng.below(if at == 0 { 4 } else { 8 })
    absurd_us = if rng.below(12) == 0 { 600_000_001 } else { 0 }
    calls.push(Call {
      id: "c{at}",
      parent_id: match rng.below(30) {
        0 => none
        1 => "c{rng.below(count + 1)}"  // This may be missing, or close a cycle.
        else => if at == 0 { none } else { "c{rng.below(at)}" }
      },
      team: names[rng.below(names.size)],
      operation: names[rng.below(names.size)],
      start_us,
      end_us: start_us + absurd_us + rng.below(if at == 0 { 16 } else { 7 }),
      background: rng.below(8) == 0,
    })
  }

  calls
}

pub data Upload { request_id: Text, calls: List<Call> }

pub fn draw_uploads(edit rng: Rng) -> List<Upload> {
  var uploads = List<Upload>()
  for request in 0..12 {
    var calls = draw_calls(edit rng)
    for _ in 0..rng.below(4) { calls.push(calls[rng.below(calls.size)]) }
    rng.shuffle(edit calls)
    for batch in calls.chunks(1 + rng.below(4)) {
      uploads.push(Upload { request_id: "r{request}", calls: copy batch })
    }
  }

  rng.shuffle(edit uploads)
  uploads
}

// ## What should come back

fn moment(micros: Int) -> Text {
  time.format(Moment.checked_from_micros(micros) else panic("it's in 1970"))
}

fn number(name: Str, digits: Str) -> Text { "\"{name}\":{digits}" }

fn totals_json(period: Period) -> Text {
  var members: List<Text> = [
    number("requests", "{period.requests}"),
    number("excluded_requests", "{period.excluded}"),
    number("wait_us", "{period.blamed.size}"),
  ]

  for percent in [50, 90, 99] {
    if period.percentile(percent) is some(us) { members.push(number("p{percent}_us", "{us}")) }
  }

  if period.cutoff_us is some(us) { members.push(number("cutoff_us", "{us}")) }
  if period.faster is some(count) { members.push(number("faster_requests", "{count}")) }

  members.join(",")
}

fn share_json(period: Period, line: Line) -> Text {
  [
    number("delay_us", "{period.delay_us(line)}"),
    number("mean_us", "{period.mean_us(line)}"),
    number("percent", "{period.percent(line)}"),
  ].join(",")
}

fn shift_json(before: Period, after: Period, line: Line) -> Text {
  var members = List<Text>()
  if before.requests > 0 { members.push(object("before", share_json(before, line))) }
  if after.requests > 0 { members.push(object("after", share_json(after, line))) }
  if members.size == 2 {
    mean = number("mean_us", "{after.mean_us(line) - before.mean_us(line)}")
    points = number("percentage_points", "{after.percent(line) - before.percent(line)}")
    members.push(object("change", "{mean},{points}"))
  }

  members.join(",")
}

fn object(name: Str, members: Str) -> Text { "\"{name}\":\{{members}\}" }

fn list_json(lines: [Line], members: fn(Line) -> Text) -> Text {
  "[" + lines.map(line => "\{\"name\":\"{line.name()}\",{members(line)}\}").join(",") + "]"
}

fn ranking_json(period: Period, team: Text?) -> Text {
  lines = model.lines(period.blamed, team).sorted_by(line => -period.delay_us(line))
  list_json(lines, line => share_json(period, line))
}

fn shifts_json(before: Period, after: Period, team: Text?) -> Text {
  has_change = before.requests > 0 and after.requests > 0
  lines = model.lines(before.blamed + after.blamed, team)
    .sorted_by(line => if has_change { before.mean_us(line) - after.mean_us(line) } else { 0 })

  list_json(lines, line => shift_json(before, after, line))
}

// ## Comparing the two

fn check_request(id: Str, calls: [Call], verdict: Verdict) {
  reply = admin().get("/requests/{id}")
  expect reply.int_at("call_count") == calls.size and reply.text_at("status") == verdict.status
  expect reply.text_at("started_at") == moment(verdict.start_us)

  var shown = List<Text>()
  for i in 0..reply.int_at("chain.size") {
    label =
      ["call_id", "team", "operation"].map(name => reply.text_at("chain.{i}.{name}")).join(" ")
    for micros in reply.int_at("chain.{i}.start_us")..reply.int_at("chain.{i}.end_us") {
      shown.push("{micros - verdict.start_us} {label}")
    }
  }

  expect shown == List.filled_by(verdict.blamed.size, i => {
    "{i} {verdict.blamed[i].id} {verdict.blamed[i].team} {verdict.blamed[i].operation}"
  })
}

fn check_rankings(period: Period, teams: [Name], query: Str) {
  expect admin().get("/teams?{query}").body
    == "\{{totals_json(period)},\"teams\":{ranking_json(period, none)}\}"

  for team in teams {
    var members: List<Text> = [totals_json(period)]
    if period.requests > 0 {
      members.push(object("share", share_json(period, Line { team })))
    }

    expect admin().get("/teams/{team}?{query}").body
      == "\{{members.join(",")},\"operations\":{ranking_json(period, team)}\}"
  }
}

// The pages are short, so that they often end among ties.
fn check_delays(verdicts: Map<Text, Verdict>, period: Period, line: Line, query: Str) {
  operation = if line.operation is some(name) { "&operation={name}" } else { "" }
  path = "/delays?team={line.team}{operation}&limit=2&{query}"

  var page = admin().get(path), shown = List<Text>(), total_us = 0
  loop {
    for i in 0..page.int_at("items.size") {
      fields = ["id", "started_at", "duration_us", "delay_us"]
      shown.push(fields.map(name => page.text_at("items.{i}.{name}")).join(" "))
      total_us += page.int_at("items.{i}.delay_us")
    }

    page = admin().get("{path}&after={next_of(page) else break}")
  }

  expect total_us == period.delay_us(line)
  expect shown == model.delays(verdicts, period, line).map(each => {
    "{each.id} {moment(each.start_us)} {each.duration_us} {each.delay_us}"
  })
}

fn check_release(before: Period, after: Period, teams: [Name], query: Str) {
  reply = admin().get("/releases/1/teams?hours=1&{query}")
  check_sides(reply, before, after)
  expect reply.json_at("teams") == shifts_json(before, after, none)

  for team in teams {
    own = admin().get("/releases/1/teams/{team}?hours=1&{query}")
    check_sides(own, before, after)
    expect own.json_at("share") == "\{{shift_json(before, after, Line { team })}\}"
    expect own.json_at("operations") == shifts_json(before, after, team)
  }
}

fn check_sides(reply: Reply, before: Period, after: Period) {
  expect reply.json_at("before") == "\{{totals_json(before)}\}"
  expect reply.json_at("after") == "\{{totals_json(after)}\}"

  changes = [50, 90, 99].filter_map(percent => {
    change_us = (try after.percentile(percent)) - (try before.percentile(percent))
    number("p{percent}_us", "{change_us}")
  })

  if changes.is_empty() {
    expect not has_field(reply, "change")
  } else {
    expect reply.json_at("change") == "\{{changes.join(",")}\}"
  }
}

// Adds the release that `check_everything` looks around.
pub fn add_release() {
  expect admin().post("/releases", `{"name":"v2","released_at":"1970-01-03T00:00:00Z"}`).status()
    == 201
}

pub fn check_everything(arrived: Map<Text, List<Call>>, edit rng: Rng, teams: [Name] = names) {
  var verdicts = Map<Text, Verdict>()
  for id, calls in arrived {
    verdict = model.verdict(calls)
    check_request(id, calls, verdict)
    verdicts[id] = verdict
  }

  (percent, least_us) = (1 + rng.below(100), rng.below(17))
  check_reports(verdicts, teams, :all, "", edit rng)
  check_reports(verdicts, teams, :slowest(percent), "slowest={percent}", edit rng)
  check_reports(verdicts, teams, :min_duration_us(least_us), "min_duration_us={least_us}", edit rng)
}

fn check_reports(
  verdicts: Map<Text, Verdict>,
  teams: [Name],
  option: Option,
  query: Str,
  edit rng: Rng,
) {
  ever = model.period(verdicts.values(), 0, 2 * release_us, option)
  before = model.period(verdicts.values(), release_us - hour_us, release_us, option)
  after = model.period(verdicts.values(), release_us, release_us + hour_us, option)
  check_release(before, after, teams, query)

  for (period, window) in [
    (ever, ""),
    (before, "from={moment(before.from_us)}&to={moment(before.to_us)}&"),
  ] {
    check_rankings(period, teams, "{window}{query}")

    (team, operation) = (teams[rng.below(teams.size)], names[rng.below(names.size)])
    check_delays(verdicts, period, Line { team }, "{window}{query}")
    check_delays(verdicts, period, Line { team, operation }, "{window}{query}")
  }
}

test "however calls arrive, every report agrees with the model" (seed: u64) {
  set_time_limit(5m)
  with_server(() => {
    add_release()

    var rng = random.new(seed), arrived = Map<Text, List<Call>>()
    uploads = draw_uploads(edit rng)

    // The reports are also checked on the way, when many requests have only partly arrived.
    for round in uploads.chunks(uploads.size.ceil_div(3)) {
      known = arrived.values().sum(calls => calls.size)
      added =
        tasks.map(round, upload => send(admin(), upload.request_id, upload.calls).int_at("added"))
      for upload in round {
        for call in upload.calls {
          arrived.get_or_insert(upload.request_id, []).push_unique(call)
        }
      }

      expect known + added.sum() == arrived.values().sum(calls => calls.size)
      check_everything(arrived, edit rng)
    }
  })
}

// Uploads go on using the first three, whatever has become of them.
const team_names: List<Name> = names + ["n0", "n1"]

fn rename_at_random(edit rng: Rng, edit histories: List<History>, arrived: Map<Text, List<Call>>) {
  stored = arrived.values().flat_map(calls => calls)
  (from, to) = (team_names[rng.below(team_names.size)], team_names[rng.below(team_names.size)])
  expect rename(from, to).status() == model.rename(edit histories, stored, from, to)
}

fn check_renamed(arrived: Map<Text, List<Call>>, histories: [History], edit rng: Rng) {
  shown = Map.of_pairs(arrived.map((id, calls) => (id, model.renamed(calls, histories))))
  check_everything(shown, edit rng, team_names)
}

test "however teams are renamed between uploads, every report agrees with the model" (seed: u64) {
  set_time_limit(5m)
  with_server(() => {
    add_release()

    var rng = random.new(seed), arrived = Map<Text, List<Call>>(), histories = List<History>()
    uploads = draw_uploads(edit rng)
    for round in uploads.chunks(uploads.size.ceil_div(3)) {
      for upload in round {
        expect send(admin(), upload.request_id, upload.calls).status() == 200
        for call in upload.calls {
          arrived.get_or_insert(upload.request_id, []).push_unique(call)
        }
      }

      for _ in 0..rng.below(6) { rename_at_random(edit rng, edit histories, arrived) }
      check_renamed(arrived, histories, edit rng)
    }
  })
}

// A copy of one of the calls. It often has another team, and sometimes differs in another way.
fn draw_copy(edit rng: Rng, calls: [Call]) -> Call {
  var call = calls[rng.below(calls.size)]
  if rng.below(2) == 0 { call.team = team_names[rng.below(team_names.size)] }
  match rng.below(30) {
    0 => call.parent_id = "other"
    1 => call.operation = team_names[rng.below(team_names.size)]
    2 => call.start_us -= 1
    3 => call.end_us += 1
    4 => call.background = not call.background
    else => {}
  }

  call
}

test "whatever names a call is sent under, it's saved once or refused, as in the model" (
  seed: u64,
) {
  set_time_limit(5m)
  with_server(() => {
    add_release()

    var rng = random.new(seed), arrived = Map<Text, List<Call>>(), histories = List<History>()
    for request in 0..6 {
      calls = draw_calls(edit rng)
      var stored = List<Call>()
      for _ in 0..10 {
        batch = List.filled_by(1 + rng.below(3), _ => draw_copy(edit rng, calls))
        receipt = send(admin(), "r{request}", batch)
        if model.upload(edit stored, batch, histories) is some(added) {
          expect receipt.int_at("added") == added and receipt.int_at("call_count") == stored.size
          arrived["r{request}"] = stored
        } else {
          expect receipt.status() == 409
        }

        if rng.below(6) == 0 { rename_at_random(edit rng, edit histories, arrived) }
      }
    }

    check_renamed(arrived, histories, edit rng)
  })
}
