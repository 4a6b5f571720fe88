// The routes by which the keeper says which pages to look after.
import json { Json }
import server/http { Request, Response, Staff }
import server/verbs { Verbs }
import ./address
import ./calendar
import ./page { Page }
import ./state { database }

pub fn add_routes(edit router: http.Router<Text>) {
  router.with(batch_options, group => group.write("POST /pages", add_pages))
}

const max_batch = 1_000

// This has room for a full batch of the longest addresses.
const batch_options = http.Options { max_body: 5_000_000 }

data NewPages is Json { urls: List<Text> } where urls.size <= max_batch, "has too many urls"

// One bad item doesn't spoil its batch, and is listed with one of these.
type Refusal = bad_url
data Refused { url: Text, reason: Refusal }
data Added is Json { added: Int = 0, known: Int = 0, refused: List<Refused> = [] }

fn add_pages(caller: Staff<Text>, request: Request, new: NewPages) -> Response {
  database.write(request, caller, (state, tx) => {
    var reply = Added {}
    for url in new.urls {
      at = address.parse(url) else {
        reply.refused.push(Refused { url, reason: :bad_url })
        continue
      }

      if state.pages.has(at) {
        reply.known += 1
      } else {
        state.pages.insert(at, Page(calendar.day_of(tx.now)))
        reply.added += 1
      }
    }

    http.json_of(200, reply)
  })
}
