// A member claims a site and publishes a code there. The crawler reads that file, and the member is
// a verified owner for as long as its latest reading has their code.
import error
import json { Json }
import server/http { Request, Response, SignedIn, Staff }
import server/verbs { Verbs }
import ./limits { Pace }
import ./paging { Paging }
import ./state { Claim, database, State }

pub fn add_routes(edit router: http.Router<Text>) {
  router.read("GET /claims", list_own_claims)
  router.write("PUT /claims/:host", claim_site)
  router.write("DELETE /claims/:host", withdraw_claim)

  // allow(mass-assignment): an owner is meant to set the whole of their pace.
  router.write("PUT /claims/:host/pace", set_pace)

  router.read("GET /proofs", list_proofs)
  router.write("PUT /proofs/:host", record_proof)
}

fn proof_url(state: State, site: Str) -> Text {
  scheme = if state.is_http_only(site) { "http" } else { "https" }
  "{scheme}://{site}/.well-known/freshness-keeper.txt"
}

data ClaimView is Json { site: Text, code: Text, publish_at: Text, is_verified: Bool, pace: Pace }
data ClaimViews is Json { claims: List<ClaimView> }

fn view(state: State, site: Str, stored: Claim) -> ClaimView {
  ClaimView {
    site,
    code: stored.code,
    publish_at: proof_url(state, site),
    is_verified: stored.is_verified,
    pace: stored.pace,
  }
}

fn list_own_claims(caller: SignedIn<Text>, request: Request) -> ClaimViews {
  database.read(request, state => {
    own = state.claims.all_with_key(it => it.member, caller.id).to_list()
    ClaimViews { claims: own.map((((site, _), stored)) => view(state, site, stored)) }
  })
}

// Claiming a site again gives the same code.
fn claim_site(caller: SignedIn<Text>, request: Request, host: Str) -> Response {
  site = host.lower_ascii()
  database.write(request, caller, (state, tx) => {
    _ = error.found(state.sites.get(site))
    stored = state.claims.get((site, tx.user_id)) else Claim { code: "freshness-{tx.new_id()}" }
    state.claims.put((site, tx.user_id), stored)
    http.json_of(200, view(state, site, stored))
  })
}

fn withdraw_claim(caller: SignedIn<Text>, request: Request, host: Str) -> Response {
  site = host.lower_ascii()
  database.write(request, caller, (state, tx) => {
    _ = error.found(state.claims.get((site, tx.user_id)))
    state.claims.remove((site, tx.user_id))
    http.empty(204)
  })
}

fn set_pace(caller: SignedIn<Text>, request: Request, host: Str, pace: Pace) -> Response {
  site = host.lower_ascii()
  database.write(request, caller, (state, tx) => {
    var stored = error.found(state.claims.get((site, tx.user_id)))
    if not stored.is_verified { fail error.forbidden(code: "not_verified") }
    stored.pace = pace
    state.claims.put((site, tx.user_id), stored)
    http.json_of(200, view(state, site, stored))
  })
}

// `is_verified` is false while any of the site's claims isn't.
data ProofToRead { site: Text, url: Text, is_verified: Bool }
data ProofsToRead { proofs: List<ProofToRead>, next: Text? }
ProofsToRead is Json { writes_null = true }

// This leaves out the codes, so the crawler can only get one from the site itself.
fn list_proofs(_: Staff<Text>, request: Request, paging: Paging) -> ProofsToRead {
  database.read(request, state => {
    found = state.sites.all().page(paging.from, paging.limit, (site, _) => {
      claim_count = state.claims.count_under(site)
      if claim_count == 0 { return none }
      is_verified = state.claims.count_by(it => it.verified, site) == claim_count
      ProofToRead { site, url: proof_url(state, site), is_verified }
    })

    ProofsToRead { proofs: found.items, next: found.next }
  })
}

data ProofFile is Json { text: Text }
data Owners is Json { verified_owners: Int }

fn record_proof(caller: Staff<Text>, request: Request, host: Str, file: ProofFile) -> Response {
  site = host.lower_ascii()

  // Some editors begin a file with a byte-order mark.
  codes = Set.of(file.text.trim_prefix("\u{feff}").lines().map(line => "{line.trim()}"))
  database.write(request, caller, (state, _) => {
    _ = error.found(state.sites.get(site))
    verify_owners(edit state, site, codes)
    http.json_of(200, Owners { verified_owners: state.claims.count_by(it => it.verified, site) })
  })
}

fn verify_owners(edit state: State, site: Str, codes: Set<Text>) {
  claim identical(state, State { ..old state, claims: state.claims })
  claim every key: (Text, Text) {
    state.claims.row(key)
      == if key.0 == site { as_read(old state, key, codes) } else { (old state).claims.row(key) }
  }

  rows = state.claims.all().under(site).to_list()
  for done, (key, stored) in rows {
    invariant every other: (Text, Text) {
      state.claims.row(other) == (old state).claims.row(other)
        or (other.0 == site and state.claims.row(other) == as_read(old state, other, codes))
    }

    invariant every i in 0..done {
      state.claims.row(rows[i].0) == as_read(old state, rows[i].0, codes)
    }

    is_verified = codes.has(stored.code)
    if is_verified != stored.is_verified { state.claims.put(key, Claim { ..stored, is_verified }) }
  }
}

// A claim is verified exactly when its site's file has its code, and is otherwise as it was.
spec fn as_read(state: State, key: (Text, Text), codes: Set<Text>) -> Claim? {
  stored = try state.claims.row(key)
  Claim { ..stored, is_verified: codes.has(stored.code) }
}
