// The route by which the website posts its events.
import addr
import error
import json { Json }
import server/http { Request, Response }
import server/verbs { Verbs }
import ./access { Website }
import ./addresses { Address }
import ./bad_fields { bad_field }
import ./event { Action, Event }
import ./names { WebsiteId }
import ./state { database }

pub fn add_routes(edit router: http.Router<Text>) {
  // A website that posts as it serves pages may not wait for the reply, so always finish.
  router.with(
    http.Options { max_body: 8 << 20, slow: :finish },
    group => group.write("POST /events", post),
  )
}

data EventForm is Json {
  id: WebsiteId,
  session: WebsiteId,
  at: Moment,
  action: Action,
  version: WebsiteId,
  address: addr.Addr,
}

type EventForms = List<EventForm> where it.size <= 1_000
data Batch is Json { events: EventForms }
data Receipt is Json { recorded: Int, already_recorded: Int }

fn event_of(form: EventForm) -> Event {
  EventForm { id, session, at, action, version, address } = form
  Event { id, session, at, action, version, address: Address(address) }
}

// An event can't be changed once it's recorded, so a time from a broken clock is stopped here.
fn is_plausible(at: Moment, now: Moment) -> Bool { Moment.epoch() <= at <= now + 24h }

// A batch is saved whole or not at all, and it's always safe to send one again.
fn post(website: Website, request: Request, batch: Batch) -> Response {
  database.write(request, website.caller, (state, tx) => {
    var receipt = Receipt { recorded: 0, already_recorded: 0 }
    for index, form in batch.events {
      if not is_plausible(form.at, tx.now) {
        fail bad_field("events[{index}].at", "can't be before 1970, or more than a day from now")
      }

      match state.events.record(event_of(form)) {
        :recorded => receipt.recorded += 1
        :already_recorded => receipt.already_recorded += 1
        :id_taken => {
          refusal = error.conflict("is the id of a different event", code: "id_taken")
          fail error.with_field(refusal, "events[{index}].id")
        }
      }
    }

    http.json_of(200, receipt)
  })
}
