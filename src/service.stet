// Carries out one request. A reply only ever tells of what's safely on disk.
import error
import server/rules
import ./protocol { Refusal, Report }
import ./state { database, Grouped, Sighting }

// Returns none for a datagram that gets no reply.
pub fn respond(datagram: [u8]) -> Text? {
  id = (try protocol.envelope(datagram)).valid_id()
  {
    match protocol.parse(datagram) {
      :report(report) => protocol.reply(id, group(report))
    }
  } catch e {
    match e {
      Refusal(refusal) => protocol.reply(id, refusal)
      error.Error(failure) => {
        Log.line("can't save a change: {failure}")
        protocol.reply(id, Refusal { error: :unavailable, detail: "can't save now, so try again" })
      }
    }
  }
}

fn group(report: Report) -> Grouped {
  sighting = Sighting(report.message, report.frames)

  // Most reports teach nothing, and needn't wait for the disk or for other changes.
  if database.state().recognize(sighting) is some(known) { return known }
  database.change(rules.no_caller(), (state, _) => state.learn(sighting))
}
