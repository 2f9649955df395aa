// Carries out one request. A reply only ever tells of what's safely on disk.
import error
import server/config
import server/rules
import server/saved_state
import ./operator { Operator, Token }
import ./pins
import ./protocol { Pinned, Refusal, Report }
import ./state { database, Crowded, Grouped, Sighting, State }

// The store alone would let groups fill so much memory that a large report went unanswered.
const memory_for_answering = 4 << 20

// Returns none for a datagram that gets no reply.
pub fn respond(datagram: [u8], token: Token) -> Text? {
  id = (try protocol.envelope(datagram)).valid_id()
  {
    match protocol.parse(datagram) {
      :report(report) => protocol.reply(id, group(report))
      :pin(request) => {
        by = token.verify(request.token)
          else fail Refusal { error: :forbidden, detail: "wrong token" }
        protocol.reply(id, pin(by, request.word))
      }
    }
  } catch e {
    match e {
      Refusal(refusal) => protocol.reply(id, refusal)
      Crowded(_) => protocol.reply(id, Refusal {
        error: :crowded,
        detail: "too many groups have these frames and this punctuation",
      })
      error.Error(failure) => {
        Log.line("can't save a change: {failure}")
        protocol.reply(id, Refusal { error: :unavailable, detail: "can't save now, so try again" })
      }
    }
  }
}

fn group(report: Report) -> Grouped {
  // **Exactness.** Filling the template with the values gives back the message.
  claim if succeeds { result.message() == report.message.bytes }

  // **Pins, frames and numbers.** The answer is borne out by the State that was on disk, or else by
  // the one that `learn` left, in a change that was then saved.
  claim if succeeds {
    asked = Sighting(report.message, report.frames)
    (any saved_state.Database<State>.state(_) returned saved { saved.backs(result, asked) })
      or ((any State.learn(learned, _) returned _ { learned.backs(result, asked) })
        and (any saved_state.Database<State>.change<Grouped>(_, _, _) returned saved {
          saved == result
        }))
  }

  // **Lasting numbers.** A report that has a number on disk gets it, even if nothing can be saved.
  claim saved_state.Database.state called
  claim every saved_state.Database<State>.state(_) returned saved {
    every number: Int {
      if saved.files_under(number, Sighting(report.message, report.frames)) {
        succeeds and result.group == number
      }
    }
  }

  sighting = Sighting(report.message, report.frames)

  // Most reports teach nothing, and needn't wait for the disk or for other changes.
  if database.state().recognize(sighting) is some(known) { return known }
  if not config.has_memory_for_growth(memory_for_answering) { fail error.other("memory is full") }
  database.change(rules.no_caller(), (state, _) => state.learn(sighting))
}

fn pin(_by: Operator, word: pins.Word) -> Pinned {
  // A request that's sent again saves nothing, so it succeeds even if nothing can be saved.
  if database.state().pins.has(word) { return Pinned { pinned: word } }

  database.change(rules.no_caller(), (state, tx) => {
    tx.allow_when_full()  // A flood of reports mustn't lock the operators out.
    state.pin(word)
  })

  Pinned { pinned: word }
}
