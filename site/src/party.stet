// A session's party, and where a player adds a character to it or swaps theirs for another.
import avatar { Avatar }
import calls { Seen }
import icons { Icon }
import widgets/dialog
import widgets/toasts
import ../../share/calendar { Calendar }
import ../../share/wording { evening_text }
import ../../src/board { Listing, SessionDetails, Summary }
import ../../src/flags { Flag }
import ../../src/parties { Member, Offer }
import ../../src/sign_ups { Booking }
import ./layout { UnlessRefused }
import ./left_behind { LeftMark }

// What a player was shown when they asked to swap. It doesn't follow the session, so that the
// server is sent what was read, and refuses it if that's out of date.
data Swap { booking: Booking, replaced: Member, offers: List<Offer> }

pub view Party(details: SessionDetails, flags: List<Flag>, left: Set<Text>, calendar: Calendar) {
  live listing = details.listing
  var swap: Swap? = none

  <div class="card stack party">
    <header class="row">
      <h2>"The party"</h2>
      <span class="muted end">
        "{@listing.party.size} of {@listing.seats.with_noun("seat", "seats")}"
      </span>
    </header>
    if @listing.party.is_empty() { <p class="muted">"Nobody has signed up."</p> }
    <ul class="list" hidden={@listing.party.is_empty()}>
      for member in @listing.party {
        <MemberRow
          session={@listing.summary}
          member={member}
          is_flagged={flags.any(flag => flag.character_id == member.character_id)}
          has_left={left.has(member.character_id)}
          may_swap={member.is_mine and not details.swaps.is_empty()}
          on.swap={@swap = Swap {
            booking: details.booking,
            replaced: member,
            offers: details.swaps,
          }}
        />
      }
    </ul>
  </div>
  if @swap is some(shown) {
    <SwapDialog swap={shown} calendar={calendar} on.close={@swap = none}/>
  }
}

view MemberRow(
  session: Summary,
  member: Member,
  is_flagged: Bool,
  has_left: Bool,
  may_swap: Bool,
  on.swap,
) {
  live verb = if member.is_mine { "Withdraw" } else { "Take out" }
  live warning = if session.status is :upcoming {
    "Someone else may then take the seat."
  } else {
    "Sign-ups have closed, so this can't be undone."
  }

  <li>
    <Avatar name={member.name}/>
    <div>
      <b><a class="quiet-link" href="/characters/{member.character_id}">{member.name}</a></b>
      if is_flagged { " " <span class="badge danger">"Doesn't fit"</span> }
      if has_left and session.status is :upcoming { <LeftMark/> }
      <small>
        if not member.calling.is_blank() { "{member.calling} · " }
        "played by {member.player}"
      </small>
    </div>
    if member.may_take_out {
      <span class="seat-buttons">
        if may_swap {
          <button class="small" on.click={on.swap()}>"Swap…"</button>
        }
        <button
          class="small"
          aria-label="{@verb} {member.name}"
          on.click={
            if await dialog.confirm("{@verb} {member.name}?", detail: @warning, accept: @verb) {
              await Server.sign_ups.leave(session.id, member.character_id)
            }
          }
        >
          {@verb}
        </button>
      </span>
    }
  </li>
}

view SwapDialog(swap: Swap, calendar: Calendar, on.close) {
  live slot = swap.booking.slot
  live days = calendar.range_text(@slot.span.first, @slot.span.last())

  fn choose(newcomer: Offer) {
    // allow(unchecked-edit): This comes from `swap`, which no refresh changes.
    await Server.sign_ups.swap(
      Seen.of(swap.booking),
      swap.replaced.character_id,
      newcomer.character_id,
    ) catch refusal {
      // If the server refuses someone whom the list offered, the list is out of date.
      if refusal.kind is :invalid | :forbidden { await on.close() }
      fail refusal
    }

    toasts.show("{newcomer.name} has the seat.", kind: :success)
    await on.close()
  }

  <dialog.AlertDialog class="roomy swap" aria-label="Swap a character" on.close={on.close()}>
    <div class="stack">
      // The focus starts here, so that a second press of Enter doesn't choose anyone.
      <h2 tabindex="-1" autofocus>"Who will go in place of {swap.replaced.name}?"</h2>
      <p class="muted">"{evening_text(@slot.evening)} · {@days}"</p>
      <ul class="list">
        for offer in swap.offers {
          <OfferRow offer={offer} verb="Swap in" on.choose={await choose(offer)}/>
        }
      </ul>
      <footer class="row"><button class="end" on.click={on.close()}>"Cancel"</button></footer>
    </div>
  </dialog.AlertDialog>
}

pub view SignUpPanel(listing: Listing) {
  live offers = listing.offers
  live decision =
    calls.deciding_on(Booking { session_id: listing.summary.id, slot: listing.summary.slot })

  // A full table or a busy evening stops every character, and only needs saying once.
  live shared_refusal = if @offers.size > 1
      and @offers.all(it => it.refusal == @offers[0].refusal) {
    @offers[0].refusal
  } else {
    none
  }

  <div class="card stack sign-up">
    <h2>"Who will you send?"</h2>
    if @offers.is_empty() {
      <p class="muted">"You need a character first."</p>
      <a class="button" href="/characters">"Create one"</a>
    } else if @shared_refusal is some(refusal) {
      <p class="muted"><UnlessRefused text={refusal}/></p>
    } else {
      <ul class="list">
        for offer in @offers {
          <OfferRow
            offer={offer}
            verb="Sign up"
            on.choose={
              await Server.sign_ups.join(@decision.seen, offer.character_id)
              toasts.show("{offer.name} is in the party.", kind: :success)
            }
          />
        }
      </ul>
    }
  </div>
}

view OfferRow(offer: Offer, verb: Str, on.choose) {
  <li>
    <div>
      <b>{offer.name}</b>
      if offer.refusal is some(refusal) {
        <small><UnlessRefused text={refusal}/></small>
      } else {
        <small class="success"><Icon name={icons.check}/>" Free on both calendars"</small>
      }
    </div>
    if offer.refusal is none {
      <button class="primary small" aria-label="{verb} {offer.name}" on.click={await on.choose()}>
        {verb}
      </button>
    }
  </li>
}
