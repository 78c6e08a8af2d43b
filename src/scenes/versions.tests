// Putting a whole layout, and reading its versions.
import json
import tasks
import server/scenarios { anonymous, kill, start }
import ../main { with_server }
import ../samples { layout_of }
import ./helpers { expect_refusal, first_layout, log_in, put_layout, sign_up }

with scenarios

test "only a maintainer can put a whole layout" {
  with_server(() => {
    expect put_layout(anonymous(), 0, first_layout()).status() == 401
    expect put_layout(sign_up("ann"), 0, first_layout()).status() == 403

    reply = put_layout(log_in("olga"), 0, first_layout())
    expect reply.int_at("version") == 1 and reply.text_at("author") == "olga"
    expect reply.json_at("layout") == json.encode(first_layout())
  })
}

test "a malformed layout gets 400, with the reason" {
  with_server(() => {
    body = `{"based_on":0,"layout":{"required":"","layers":[{"name":"base","keys":["hold:x"]}]}}`
    reply = log_in("olga").put("/layout", body)
    expect reply.status() == 400 and reply.contains("switch only to its own layers")
  })
}

test "even a maintainer can't put a layout that's unsound" {
  with_server(() => {
    reply = put_layout(log_in("olga"), 0, layout_of("a!", ["base a toggle:num", "num 1 2"]))
    expect_refusal(reply, 422, "unsound")
    expect reply.json_at("flaws")
      == `{"unreachable":["!"],"trap":[{"action":"tap","key":1}],"too_complex":false}`
    expect anonymous().get("/layout").status() == 404
  })
}

test "a version has a shortest sequence for each required character" {
  with_server(() => {
    _ = put_layout(log_in("olga"), 0, first_layout())
    reply = anonymous().get("/layout")
    expect reply.int_at("sequences.size") == 4
    expect reply.json_at("sequences.3")
      == `{"character":"2","steps":[{"action":"hold","key":3},{"action":"tap","key":1}]}`
  })
}

test "anyone can read each version, even after a crash" {
  with_server(() => {
    expect anonymous().get("/layout").status() == 404

    (olga, second) = (log_in("olga"), layout_of("x", ["base x"]))
    expect put_layout(olga, 0, first_layout()).status() == 200
    expect put_layout(olga, 1, second).status() == 200

    kill()
    start([])
    expect anonymous().get("/layout").json_at("layout") == json.encode(second)
    expect anonymous().get("/versions/1").json_at("layout") == json.encode(first_layout())
    for number in [0, 3] { expect anonymous().get("/versions/{number}").status() == 404 }
  })
}

test "of two layouts that replace the same version, only one is taken" {
  with_server(() => {
    olga = log_in("olga")
    statuses = simulate(only: [], () => {
      tasks.map_index(2, _ => put_layout(olga, 0, first_layout()).status())
    })

    expect statuses.sorted() == [200, 409]
  })
}
