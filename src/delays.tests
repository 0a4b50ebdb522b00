import keys
import tasks
import server/scenarios { Reply }
import ./helpers/calls { span }
import ./helpers/replies { listed, next_of }
import ./helpers/samples { bad_options, with_ten_requests }
import ./helpers/service { admin, send, test_keys, with_server }

with scenarios
with Keys, keys.KeyChecks = test_keys()

test "a team's worst requests come first, and the newest of those that tie" {
  with_ten_requests(() => {
    expect listed(admin().get("/delays?team=drm&slowest=11"))
      == ["r10=930000", "r9=130000", "r8=130000"]
    expect listed(admin().get("/delays?team=cdn")) == List.filled_by(10, i => "r{10 - i}=60000")
    for names in ["drm&operation=manifest", "nobody", "x".repeat(201)] {
      expect listed(admin().get("/delays?team={names}")).is_empty()
    }
  })
}

test "a request is listed once, with all of its blame" {
  with_server(() => {
    root = span("player", "play", none, 0, 100)
    _ = send(admin(), "r", [
      root,
      span("video/drm", "license", root.id, 0, 30),
      span("video/drm", "keys", root.id, 30, 50),
      span("video/drm", "license", root.id, 50, 90),
    ])

    expect admin().get("/delays?team=video%2Fdrm").json_at("items")
      == `[{"id":"r","started_at":"2027-01-15T08:00:00.000Z","duration_us":100000,"delay_us":90000}]`
    expect listed(admin().get("/delays?team=video%2Fdrm&operation=license")) == ["r=70000"]
  })
}

fn send_lone_root(id: Str, duration_ms: Int) {
  expect send(admin(), id, [span("player", "play", none, 0, duration_ms)]).status() == 200
}

test "a later page keeps the first one's cutoff" {
  set_time_limit(5m)
  with_server(() => {
    for ms in 1..=300 { send_lone_root("r{ms}", ms) }
    first = admin().get("/delays?team=player&slowest=50")
    expect listed(first) == List.filled_by(100, i => "r{300 - i}={1000 * (300 - i)}")

    for i in 0..300 { send_lone_root("later{i}", 1000) }
    second = admin().get("/delays?team=player&slowest=50&after={first.text_at("next")}")
    expect listed(second) == List.filled_by(50, i => "r{200 - i}={1000 * (200 - i)}")
    expect next_of(second) is none
  })
}

test "a later page keeps that cutoff whichever option comes with it" {
  with_server(() => {
    for n in 1..=4 { send_lone_root("r{n}", 10 * n) }
    first = admin().get("/delays?team=player&slowest=50&limit=1")
    expect listed(first) == ["r4=40000"]

    for option in ["&min_duration_us=0", "&slowest=1", ""] {
      second = admin().get("/delays?team=player&after={first.text_at("next")}{option}")
      expect listed(second) == ["r3=30000"] and next_of(second) is none
    }
  })
}

// Slower uploads would raise the cutoff, and faster ones lower it.
test "pages that are read during uploads never repeat or skip a request, even among ties" {
  upload_ms = each(1, 20, 50)
  with_server(() => {
    for (id, ms) in [("a", 20), ("b", 20), ("c", 20), ("d", 30), ("e", 10), ("f", 10), ("g", 10)] {
      send_lone_root(id, ms)
    }

    path = "/delays?team=player&slowest=50&limit=1"
    var page = admin().get(path), seen = listed(page)
    while next_of(page) is some(next) {
      (_, later) = tasks.all(
        () => tasks.map_index(4, i => send_lone_root("new{seen.size}-{i}", upload_ms)),
        () => admin().get("{path}&after={next}"),
      )

      seen += listed(later)
      page = later
    }

    expect Set.of(seen).size == seen.size
    expect seen.filter(each => not each.starts_with("new"))
      == ["d=30000", "c=20000", "b=20000", "a=20000"]
  })
}

test "a list needs a team, a sound window and option, and one of its own cursors" {
  with_ten_requests(() => {
    for query in ["", "team=", "operation=license", "team=a%00b"] {
      expect (query, admin().get("/delays?{query}").status()) == (query, 400)
    }

    own = admin().get("/delays?team=drm&limit=1").text_at("next")
    other = admin().get("/requests?limit=1").text_at("next")
    for option in bad_options {
      expect (option, admin().get("/delays?team=drm&{option}").status()) == (option, 400)
      expect admin().get("/delays?team=drm&{option}&after={own}").status() == 400
    }

    backward = "from=2027-01-02T00:00:00Z&to=2027-01-01T00:00:00Z"
    for query in [
      backward,
      "{backward}&after={own}",
      "after={other}",
      "after=0.{other}",
      "after=-1{own}",
      "after=0.",
      "after=.",
      "after=5",
    ] {
      expect (query, admin().get("/delays?team=drm&{query}").status()) == (query, 400)
    }
  })
}
