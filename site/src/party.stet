// A session's party, and the panel where a player adds a character to it.
import avatar { Avatar }
import calls
import icons { Icon }
import widgets/dialog
import widgets/toasts
import ../../src/board { Listing, Summary }
import ../../src/flags { Flag }
import ../../src/parties { Member, Offer }
import ../../src/sign_ups { Booking }
import ./left_behind { LeftMark }

pub view Party(listing: Listing, flags: List<Flag>, left: Set<Text>) {
  <div class="card stack party">
    <header class="row">
      <h2>"The party"</h2>
      <span class="muted end">
        "{listing.party.size} of {listing.seats.with_noun("seat", "seats")}"
      </span>
    </header>
    if listing.party.is_empty() { <p class="muted">"Nobody has signed up."</p> }
    <ul class="list" hidden={listing.party.is_empty()}>
      for member in listing.party {
        <MemberRow
          session={listing.summary}
          member={member}
          is_flagged={flags.any(flag => flag.character_id == member.character_id)}
          has_left={left.has(member.character_id)}
        />
      }
    </ul>
  </div>
}

view MemberRow(session: Summary, member: Member, is_flagged: Bool, has_left: Bool) {
  live verb = if member.is_mine { "Withdraw" } else { "Take out" }
  live warning = if session.status is :upcoming {
    "Someone else may then take the seat."
  } else {
    "Sign-ups have closed, so this can't be undone."
  }

  <li>
    <Avatar name={member.name}/>
    <div>
      <b><a class="quiet-link" href="/characters/{member.character_id}">{member.name}</a></b>
      if is_flagged { " " <span class="badge danger">"Doesn't fit"</span> }
      if has_left and session.status is :upcoming { <LeftMark/> }
      <small>
        if not member.calling.is_blank() { "{member.calling} · " }
        "played by {member.player}"
      </small>
    </div>
    if member.may_take_out {
      <button
        class="small"
        aria-label="{@verb} {member.name}"
        on.click={
          if await dialog.confirm("{@verb} {member.name}?", detail: @warning, accept: @verb) {
            await Server.sign_ups.leave(session.id, member.character_id)
          }
        }
      >
        {@verb}
      </button>
    }
  </li>
}

pub view SignUpPanel(listing: Listing) {
  live offers = listing.offers
  live decision =
    calls.deciding_on(Booking { session_id: listing.summary.id, slot: listing.summary.slot })

  // A full table or a busy evening stops every character, and only needs saying once.
  live shared_refusal = if @offers.size > 1
      and @offers.all(it => it.refusal == @offers[0].refusal) {
    @offers[0].refusal
  } else {
    none
  }

  <div class="card stack sign-up">
    <h2>"Who will you send?"</h2>
    if @offers.is_empty() {
      <p class="muted">"You need a character first."</p>
      <a class="button" href="/characters">"Create one"</a>
    } else if @shared_refusal is some(refusal) {
      <p class="muted">{refusal}</p>
    } else {
      <ul class="list">
        for offer in @offers {
          <OfferRow
            offer={offer}
            on.choose={
              await Server.sign_ups.join(@decision.seen, offer.character_id)
              toasts.show("{offer.name} is in the party.", kind: :success)
            }
          />
        }
      </ul>
    }
  </div>
}

view OfferRow(offer: Offer, on.choose) {
  <li>
    <div>
      <b>{offer.name}</b>
      if offer.refusal is some(refusal) {
        <small>{refusal}</small>
      } else {
        <small class="success"><Icon name={icons.check}/>" Free on both calendars"</small>
      }
    </div>
    if offer.refusal is none {
      <button class="primary small" aria-label="Sign up {offer.name}" on.click={await on.choose()}>
        "Sign up"
      </button>
    }
  </li>
}
