// Carries out one request. A reply only ever tells of what's safely on disk.
part service_laws

import error
import json { Json }
import serving
import server/rules
import server/saved_state
import ./grouped { Grouped }
import ./memory
import ./operator { Operator, Token }
import ./orders { Order }
import ./pins
import ./protocol { Forgotten, Id, Pinned, Problem, Refusal, Report, Request, Taught, Templates }
import ./sighting { Sighting }
import ./state { database, Crowded, State, TemplateCrowded }
import ./taught

// `problem` is the reply's error, if it's a refusal.
pub data Response { reply: Text, problem: Problem? = none }

// Returns none for a datagram that gets no reply.
pub fn respond(datagram: [u8], token: Token) -> Response? {
  // **Operators.** These only happen if the request asks for them, and has the token.
  claim before pins.Pins.add(_, word) { is_ordered(:pin(word), datagram, token) }
  claim before taught.Taught.add(_, template) { is_ordered(:teach(template), datagram, token) }
  claim before taught.Taught.remove(_, template) { is_ordered(:forget(template), datagram, token) }
  claim before taught.Taught.page(_, _) { may_list(datagram, token) }
  claim every protocol.parse(_) returned request {
    if request.token() is some(guess) and not token.matches(guess) {
      result?.reply == reply_to_wrong_token(datagram)
    }
  }

  // **Replies.** One only tells of a group or a change that was returned for this request.
  claim before protocol.reply<Grouped>(_, body) { is_answer_to(datagram, body) }
  claim before protocol.reply<Pinned>(_, body) { was_carried_out(:pin(body.pinned)) }
  claim before protocol.reply<Taught>(_, body) { was_carried_out(:teach(body.taught)) }
  claim before protocol.reply<Forgotten>(_, body) { was_carried_out(:forget(body.forgotten)) }

  // Every valid report reaches `group`, so nothing else can refuse one that has a number.
  claim after protocol.parse(_) returned request {
    if request is :report(asked) { group(asked) called }
  }

  // Whatever succeeds is the reply.
  claim after group returned answer { has_body(result, answer) }
  claim after orders.carry_out(_, order) returned _ { confirms(result, order) }

  // **Refusals.** The error that's passed on for the log is the reply's, and only a refusal has
  // one.
  claim every protocol.reply<Refusal>(_, body) returned text {
    result == Response { reply: text, problem: body.error }
  }

  claim if result?.problem is not none { protocol.reply<Refusal> called }

  // **Room to answer.** Nothing is saved unless memory is 7 MB short of 75% of its limit, which is
  // where the runtime begins to stop large requests. A page has 4 KB.
  claim before saved_state.Database.change {
    any serving.lasts_past(percent, pages) returned false { percent <= 75 and pages >= 1_792 }
  }

  id = (try protocol.envelope(datagram)).id
  reply = answer_or_refuse(datagram, id, token) catch refusal {
    return Response { reply: protocol.reply(id, refusal), problem: refusal.error }
  }

  Response { reply }
}

// Puts each way in which a request can fail into a client's words.
fn answer_or_refuse(datagram: [u8], id: Id?, token: Token) -> Text fails Refusal {
  dispatch(protocol.parse(datagram), id, token) catch e {
    fail match e {
      Refusal(given) => given
      Crowded(_) => crowded("too many groups have these frames and this punctuation")
      TemplateCrowded(_) => crowded("too many groups have these frames and this template")
      taught.TooMany(_) => crowded("too many templates are taught")
      error.Error(failure) => {
        Log.line("can't save a change: {failure}")
        Refusal { error: :unavailable, detail: "can't save now, so try again" }
      }
    }
  }
}

fn crowded(detail: Str) -> Refusal { Refusal { error: :crowded, detail } }

fn dispatch(request: Request, id: Id?, token: Token) -> Text {
  match request {
    :report(asked) => protocol.reply(id, group(asked))
    :pin(asked) => {
      orders.carry_out(admit(token, asked.token), :pin(asked.word))
      protocol.reply(id, Pinned { pinned: asked.word })
    }
    :teach(asked) => {
      orders.carry_out(admit(token, asked.token), :teach(asked.template))
      protocol.reply(id, Taught { taught: asked.template })
    }
    :forget(asked) => {
      orders.carry_out(admit(token, asked.token), :forget(asked.template))
      protocol.reply(id, Forgotten { forgotten: asked.template })
    }
    :templates(asked) => protocol.reply(id, list(admit(token, asked.token), asked.after))
  }
}

fn admit(token: Token, given: Str) -> Operator {
  token.verify(given) else fail Refusal { error: :forbidden, detail: "wrong token" }
}

fn group(report: Report) -> Grouped {
  // **Exactness.** Filling the template with the values gives back the message.
  claim if succeeds { result.message() == report.message.bytes }

  // **Pins, frames and numbers.** The answer is borne out by the State that was on disk, or else by
  // the one that `learn` left, in a change that was then saved.
  claim if succeeds {
    asked = Sighting(report.message, report.frames)
    (any saved_state.Database<State>.state(_) returned saved { saved.backs(result, asked) })
      or ((any State.learn(learned, _) returned _ { learned.backs(result, asked) })
        and (any saved_state.Database<State>.change<Grouped>(_, _, _) returned saved {
          saved == result
        }))
  }

  // **Lasting numbers.** A report that has a number on disk gets it, even if nothing can be saved.
  claim saved_state.Database.state called
  claim every saved_state.Database<State>.state(_) returned saved {
    every number: Int {
      if saved.files_under(number, Sighting(report.message, report.frames)) {
        succeeds and result.group == number
      }
    }
  }

  // **Room for operators.** A report is only saved if memory would be 7 MB short of 70% even with
  // 40 bytes more for each group, which is twice what a restart has been seen to add.
  claim before saved_state.Database.change {
    any saved_state.Database<State>.state(_) returned saved {
      any serving.lasts_past(percent, pages) returned false {
        percent <= 70 and pages >= 1_792 + 40 * saved.group_count() / 4_096
      }
    }
  }

  sighting = Sighting(report.message, report.frames)

  // Most reports teach nothing, and needn't wait for the disk or for other changes. The rest let go
  // of this State before they wait, or it would stay in memory beside later ones.
  groups = {
    saved = database.state()
    if saved.recognize(sighting) is some(known) { return known }
    saved.group_count()
  }

  _room = memory.room_for_report(sighting.stored_size(), groups)
  database.change(rules.no_caller(), (state, _) => {
    // It's the State that gets saved that bears the answer out, and not a copy.
    claim if succeeds { state.backs(result, sighting) }

    state.learn(sighting)
  })
}

fn list(_by: Operator, after: Text?) -> Templates {
  Templates { templates: database.state().taught.page(after) }
}
