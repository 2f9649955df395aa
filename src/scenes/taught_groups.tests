// Reports that match a taught template.
import tasks
import server/scenarios { power_loss, set_disk_fault, start }
import ../taught_model
import ./harness { forget, grouped, pin, report, teach, with_server }

with scenarios

test "a taught blank holds any text, and each list of frames has its own group" {
  with_server(() => {
    teach(`bad payload {}`)
    for payload in [`{"a": 1}`, "[1, 2, 3]", ""] {
      expect report("bad payload {payload}", ["f"]).answer()
        == grouped(1, `bad payload {}`, [payload])
    }

    expect report("bad payload", ["f"]).answer() == grouped(2, "bad payload")
    expect report("bad payload x", ["g"]).group() == 3
    expect report("bad payload x").group() == 4
  })
}

test "forgetting brings back the learned numbers, and teaching again brings back its own" {
  with_server(() => {
    messages = ["no items [1]", "no items [1, 2]", "no items [7, 8, 9]"]
    expect report(messages[0], ["f"]).group() == 1 and report(messages[1], ["f"]).group() == 2

    teach(`no items [{}]`)
    for message in messages { expect report(message, ["f"]).group() == 3 }

    forget(`no items [{}]`)
    power_loss()
    start([])
    for at, number in [1, 2, 4] {
      expect report(messages[at], ["f"]).answer() == grouped(number, messages[at])
    }

    teach(`no items [{}]`)
    expect report("no items []", ["f"]).group() == 3
  })
}

test "a taught blank is cut around its pinned words, and each arrangement has its own group" {
  with_server(() => {
    teach(`call {} failed: {}`)
    expect report("call db failed: read timeout (5 s)", ["f"]).group() == 1
    for word in ["timeout", "failed"] { pin(word) }

    expect report("call db failed: read timeout (5 s)", ["f"]).answer()
      == grouped(2, `call {} failed: {}timeout{}`, ["db", "read ", " (5 s)"])
    expect report("call the cache failed: timeout", ["f"]).answer()
      == grouped(2, `call {} failed: timeout`, ["the cache"])
    expect report("call timeout failed: no route", ["f"]).answer()
      == grouped(3, `call timeout failed: {}`, ["no route"])
    expect report("call db failed: timeout, timeout", ["f"]).answer()
      == grouped(4, `call {} failed: timeout{}timeout`, ["db", ", "])
    expect report("call db failed: timeouts", ["f"]).answer()
      == grouped(1, `call {} failed: {}`, ["db", "timeouts"])
  })
}

test "the most fixed text wins, then byte order, and a blank takes as little as it can" {
  with_server(() => {
    teach(`copy {} to {}`)
    expect report("copy a to b to c", ["f"]).answer()
      == grouped(1, `copy {} to {}`, ["a", "b to c"])

    teach(`copy {} to disk {}`)
    expect report("copy a to b to disk 2", ["f"]).answer()
      == grouped(2, `copy {} to disk {}`, ["a to b", "2"])

    teach(`{} up`)
    teach(`up {}`)
    expect report("up and up", ["f"]).answer() == grouped(3, `up {}`, ["and up"])
  })
}

test "a taught blank can't split a word, and may stand between braces" {
  with_server(() => {
    teach(`用户{}不存在`)
    expect report("用户ann lee不存在", ["f"]).answer() == grouped(1, `用户{}不存在`, ["ann lee"])
    expect report("用户张三不存在", ["f"]).answer() == grouped(2, "用户张三不存在")

    teach(`bad {{{}}}`)
    expect report(`bad {a: {b}}`, ["f"]).answer() == grouped(3, `bad {{{}}}`, [`a: {b}`])
  })
}

test "teaching gives a crowded message a number, and a template may have a hundred blanks" {
  set_time_limit(120s)
  with_server(() => {
    for n in 1..=1_000 { expect report("{n} ORA-00942").group() == n }
    expect report("1001 ORA-00942").error() == "crowded"

    teach(`{} ORA-00942`)
    expect report("1001 ORA-00942").answer() == grouped(1_001, `{} ORA-00942`, ["1001"])

    template = "x" + ` {} a`.repeat(100) + ` {} b`
    teach(template)
    message = "x" + " a".repeat(4_000)
    expect report(message, ["f"]).answer() == grouped(1_002, message)
    expect report(message + " b", ["f"]).answer()
      == grouped(1_003, template, List<Text>.filled(100, "a") + ["a" + " a".repeat(3_799)])
  })
}

test "teaching agrees with a model of README.md's rules, across power failures" (seed: u64) {
  with_server(() => {
    var expected = taught_model.Model()
    for step in taught_model.steps(seed, 40) {
      match step {
        :report(message, frames) =>
          expect report(message, frames).answer() == expected.answer(message, frames)
        :teach(template) => {
          teach(template)
          expected.teach(template)
        }
        :forget(template) => {
          forget(template)
          expected.forget(template)
        }
        :pin(word) => {
          pin(word)
          expected.pin(word)
        }
        :restart => {
          power_loss()
          start([])
        }
      }
    }
  })
}

test "a taught template that's full is crowded, and its known groups are still answered" {
  with_server(() => {
    teach(`got {}`)
    frames = List<Text>.filled(100, "f".repeat(630))
    pin("a")
    for n in 1..=61 { expect report("got" + " a".repeat(n), frames).group() == n }

    expect report("got" + " a".repeat(62), frames).error() == "crowded"
    expect report("got just a word", frames).group() == 1
  })
}

test "with a full disk, a known taught group takes new messages, and a new one gets no number" {
  with_server(() => {
    teach(`bad payload {}`)
    expect report("bad payload [1]", ["f"]).group() == 1
    set_disk_fault(:full)
    expect report("bad payload [1]", ["g"]).error() == "unavailable"
    expect report("bad payload 2, 3", ["f"]).answer() == grouped(1, `bad payload {}`, ["2, 3"])

    set_disk_fault(:ok)
    expect report("bad payload [1]", ["g"]).group() == 2
  })
}

test "clients that report at once agree on one number for a taught group" {
  with_server(() => {
    teach(`got {}`)
    messages = ["got [1]", "bad password", "got two words"]
    numbers = simulate(
      only: [],
      () => tasks.map(messages, message => report(message, client: message).group()),
    )
    expect numbers == [1, 2, 1] or numbers == [2, 1, 2]
  })
}

test "teaching and forgetting hold from their reply on, whatever was reported at the same time" {
  with_server(() => {
    op = each("teach", "forget")
    if op == "forget" { teach(`got {}`) }
    (racer, later) = simulate(
      only: [],
      () => tasks.all(
        () => report("got [1]", client: "racer").answer(),
        () => {
          if op == "teach" { teach(`got {}`) } else { forget(`got {}`) }
          report("got [1]").answer()
        },
      ),
    )

    expect later.template == if op == "teach" { `got {}` } else { "got [1]" }
    expect racer.group == 1
    expect later.group == if racer.template == later.template { 1 } else { 2 }
  })
}

test "whatever fails, a taught group's number stays with it, even while it's forgotten" {
  with_server(() => {
    teach(`got {}`)
    given = simulate(() => report("got [1]", client: "first").group())
    forget(`got {}`)
    learned = report("got [1]").group() else panic("the server didn't recover")

    power_loss()
    start([])
    teach(`got {}`)
    number = report("got [1]").group() else panic("the server didn't recover")
    expect number != learned
    expect given is none or given == number
  })
}
