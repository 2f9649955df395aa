// Carries out one request. A reply only ever tells of what's safely on disk.
import error
import serving
import server/rules
import server/saved_state
import ./grouped { Grouped }
import ./memory
import ./operator { Operator, Token }
import ./pattern { Pattern }
import ./pins
import ./protocol { Taught, Forgotten, Pinned, Problem, Refusal, Report, Templates }
import ./sighting { Sighting }
import ./state { database, Crowded, Forgettable, State, TemplateCrowded }
import ./taught

// `problem` is the reply's error, if it's a refusal.
pub data Response { reply: Text, problem: Problem? = none }

// Returns none for a datagram that gets no reply.
pub fn respond(datagram: [u8], token: Token) -> Response? {
  // **Operators.** A word is only pinned if the request asks for that, and has the token.
  claim before pins.Pins.add(_, word) {
    any protocol.parse(source) returned request {
      source == datagram
        and request is :pin(asked)
        and asked.word == word
        and token.matches(asked.token)
    }
  }

  // So it is with teaching, forgetting and listing.
  claim before taught.Taught.add(_, template) {
    any protocol.parse(source) returned request {
      source == datagram
        and request is :teach(asked)
        and asked.template == template
        and token.matches(asked.token)
    }
  }

  claim before taught.Taught.remove(_, template) {
    any protocol.parse(source) returned request {
      source == datagram
        and request is :forget(asked)
        and asked.template == template
        and token.matches(asked.token)
    }
  }

  claim before taught.Taught.page(_, _) {
    any protocol.parse(source) returned request {
      source == datagram and request is :templates(asked) and token.matches(asked.token)
    }
  }

  // The reply to a wrong guess depends on the datagram alone, so it says nothing more of the token.
  claim every protocol.parse(_) returned request {
    if request.token() is some(guess) and not token.matches(guess) {
      result?.reply == protocol.reply(protocol.envelope(datagram)?.id, Refusal {
        error: :forbidden,
        detail: "wrong token",
      })
    }
  }

  // A reply only tells of a group or a change that was returned for this request.
  claim before protocol.reply<Grouped>(_, body) {
    any protocol.parse(source) returned request {
      source == datagram and request is :report(asked) and group(asked) returned body
    }
  }

  claim before protocol.reply<Pinned>(_, body) { pin returned body }
  claim before protocol.reply<Taught>(_, body) { teach returned body }
  claim before protocol.reply<Forgotten>(_, body) { forget returned body }

  // Every valid report reaches `group`, so nothing else can refuse one that has a number.
  claim after protocol.parse(_) returned request {
    if request is :report(asked) { group(asked) called }
  }

  // Whatever they return is the reply, and is no refusal.
  claim after group returned answer {
    any protocol.reply<Grouped>(_, body) returned text {
      body == answer and result == Response { reply: text }
    }
  }

  claim after pin returned answer {
    any protocol.reply<Pinned>(_, body) returned text {
      body == answer and result == Response { reply: text }
    }
  }

  claim after teach returned answer {
    any protocol.reply<Taught>(_, body) returned text {
      body == answer and result == Response { reply: text }
    }
  }

  claim after forget returned answer {
    any protocol.reply<Forgotten>(_, body) returned text {
      body == answer and result == Response { reply: text }
    }
  }

  // **Refusals.** The error that's passed on for the log is the reply's, and only a refusal has
  // one.
  claim every protocol.reply<Refusal>(_, body) returned text {
    result == Response { reply: text, problem: body.error }
  }

  claim if result?.problem is not none { protocol.reply<Refusal> called }

  // **Room to answer.** Nothing is saved unless memory is 7 MB short of 75% of its limit, which is
  // where the runtime begins to stop large requests. A page has 4 KB.
  claim before saved_state.Database.change {
    any serving.lasts_past(percent, pages) returned false { percent <= 75 and pages >= 1_792 }
  }

  id = (try protocol.envelope(datagram)).id
  {
    reply = match protocol.parse(datagram) {
      :report(report) => protocol.reply(id, group(report))
      :pin(asked) => protocol.reply(id, pin(admit(token, asked.token), asked.word))
      :teach(asked) => protocol.reply(id, teach(admit(token, asked.token), asked.template))
      :forget(asked) => protocol.reply(id, forget(admit(token, asked.token), asked.template))
      :templates(asked) => protocol.reply(id, list(admit(token, asked.token), asked.after))
    }

    Response { reply }
  } catch e {
    refusal = match e {
      Refusal(given) => given
      Crowded(_) => Refusal {
        error: :crowded,
        detail: "too many groups have these frames and this punctuation",
      }
      TemplateCrowded(_) => Refusal {
        error: :crowded,
        detail: "too many groups have these frames and this template",
      }
      taught.TooMany(_) => Refusal { error: :crowded, detail: "too many templates are taught" }
      error.Error(failure) => {
        Log.line("can't save a change: {failure}")
        Refusal { error: :unavailable, detail: "can't save now, so try again" }
      }
    }

    Response { reply: protocol.reply(id, refusal), problem: refusal.error }
  }
}

fn admit(token: Token, given: Str) -> Operator {
  token.verify(given) else fail Refusal { error: :forbidden, detail: "wrong token" }
}

fn group(report: Report) -> Grouped {
  // **Exactness.** Filling the template with the values gives back the message.
  claim if succeeds { result.message() == report.message.bytes }

  // **Pins, frames and numbers.** The answer is borne out by the State that was on disk, or else by
  // the one that `learn` left, in a change that was then saved.
  claim if succeeds {
    asked = Sighting(report.message, report.frames)
    (any saved_state.Database<State>.state(_) returned saved { saved.backs(result, asked) })
      or ((any State.learn(learned, _) returned _ { learned.backs(result, asked) })
        and (any saved_state.Database<State>.change<Grouped>(_, _, _) returned saved {
          saved == result
        }))
  }

  // **Lasting numbers.** A report that has a number on disk gets it, even if nothing can be saved.
  claim saved_state.Database.state called
  claim every saved_state.Database<State>.state(_) returned saved {
    every number: Int {
      if saved.files_under(number, Sighting(report.message, report.frames)) {
        succeeds and result.group == number
      }
    }
  }

  // **Room for operators.** A report is only saved if memory would be 7 MB short of 70% even with
  // 40 bytes more for each group, which is twice what a restart has been seen to add.
  claim before saved_state.Database.change {
    any saved_state.Database<State>.state(_) returned saved {
      any serving.lasts_past(percent, pages) returned false {
        percent <= 70 and pages >= 1_792 + 40 * saved.group_count() / 4_096
      }
    }
  }

  sighting = Sighting(report.message, report.frames)

  // Most reports teach nothing, and needn't wait for the disk or for other changes. The rest let go
  // of this State before they wait, or it would stay in memory beside later ones.
  groups = {
    saved = database.state()
    if saved.recognize(sighting) is some(known) { return known }
    saved.group_count()
  }

  _room = memory.room_for_report(sighting.stored_size(), groups)
  database.change(rules.no_caller(), (state, _) => {
    // It's the State that gets saved that bears the answer out, and not a copy.
    claim if succeeds { state.backs(result, sighting) }

    state.learn(sighting)
  })
}

fn pin(_by: Operator, word: pins.Word) -> Pinned {
  // A word is only confirmed if it was pinned on disk, or in a change that was then saved.
  claim if succeeds { result.pinned == word }
  claim if succeeds {
    (any saved_state.Database<State>.state(_) returned saved { saved.pins.has(word) })
      or ((any State.pin(changed, _) returned _ { changed.pins.has(word) })
        and saved_state.Database.change returned _)
  }

  // A request that's sent again saves nothing, so it succeeds even if nothing can be saved.
  if database.state().pins.has(word) { return Pinned { pinned: word } }

  _room = memory.room_for_operator(word.size)
  database.change(rules.no_caller(), (state, tx) => {
    claim state.pins.has(word)

    tx.allow_when_full()  // A flood of reports mustn't lock the operators out.
    state.pin(word)
  })

  Pinned { pinned: word }
}

fn teach(_by: Operator, template: Pattern) -> Taught {
  // It's only confirmed if it was taught on disk, or in a change that was then saved.
  claim if succeeds { result.taught == template }
  claim if succeeds {
    (any saved_state.Database<State>.state(_) returned saved { saved.taught.has(template) })
      or ((any State.teach(changed, _) returned _ { changed.taught.has(template) })
        and saved_state.Database.change returned _)
  }

  if not database.state().taught.would_add(template) { return Taught { taught: template } }

  _room = memory.room_for_operator(template.size)
  database.change(rules.no_caller(), (state, tx) => {
    claim if succeeds { state.taught.has(template) }

    tx.allow_when_full()
    state.teach(template)
  })

  Taught { taught: template }
}

fn forget(_by: Operator, template: Forgettable) -> Forgotten {
  // It's only confirmed if it wasn't taught on disk, or after a change that was then saved.
  claim if succeeds { result.forgotten == template }
  claim if succeeds {
    (any saved_state.Database<State>.state(_) returned saved { not saved.taught.has(template) })
      or ((any State.forget(changed, _) returned _ { not changed.taught.has(template) })
        and saved_state.Database.change returned _)
  }

  if not database.state().taught.has(template) { return Forgotten { forgotten: template } }

  _room = memory.room_for_operator(template.size)
  database.change(rules.no_caller(), (state, tx) => {
    claim not state.taught.has(template)

    tx.allow_when_full()
    state.forget(template)
  })

  Forgotten { forgotten: template }
}

fn list(_by: Operator, after: Text?) -> Templates {
  Templates { templates: database.state().taught.page(after) }
}
