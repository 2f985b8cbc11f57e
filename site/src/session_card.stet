// One session on the board.
import icons { Icon }
import locale
import ../../share/calendar { Calendar }
import ../../src/board { Listing }
import ../../src/flags { Flag }
import ../../src/plan { Shift }
import ./dates { EveningTile, FixedMark, Length, StoryDays }
import ./flag_list { Reasons }
import ./plan_parts { PlannedDays }

pub view SessionCard(
  listing: Listing,
  flags: List<Flag>,
  planned: Shift?,
  calendar: Calendar,
  is_another_year: Bool,
) {
  live session = listing.summary

  <li class="card session-card {@session.status.name}" class.flagged={not flags.is_empty()}>
    <EveningTile evening={@session.slot.evening} with_year={is_another_year}/>
    <div class="stack">
      <div class="row">
        <h2><a class="cover-link" href="/sessions/{@session.id}">{@session.title}</a></h2>
        <MyPart listing={listing}/>
      </div>
      <p class="facts">
        <span><Icon name={icons.map_pin}/>{@session.destination}</span>
        <span><Icon name={icons.clock}/>{locale.time(@session.starts_at)}</span>
        <span><Icon name={icons.crown}/>{@session.game_master}</span>
      </p>
      <p class="facts">
        <StoryDays span={@session.slot.span} calendar={calendar}/>
        <span><Length session={@session}/></span>
        if @session.is_fixed { <FixedMark/> }
        if planned is some(shift) { <PlannedDays shift={shift} calendar={calendar}/> }
      </p>
      if not flags.is_empty() { <Reasons flags={flags}/> }
      if @session.status is :upcoming { <PartyLine listing={listing}/> }
    </div>
  </li>
}

// Says what the session has to do with the user, if anything.
view MyPart(listing: Listing) {
  live can_go = listing.offers.filter(offer => offer.refusal is none).map(offer => offer.name)

  if listing.summary.status is :canceled {
    <span class="my-part badge danger">"Canceled"</span>
  } else if listing.is_run_by_me {
    <span class="my-part badge primary">"You're running this"</span>
  } else if listing.party.first_where(it => it.is_mine) is some(mine) {
    <span class="my-part badge primary">"{mine.name} is going"</span>
  } else if not @can_go.is_empty() {
    <span class="my-part badge success">"{locale.list(@can_go, :disjunction)} can go"</span>
  } else if not listing.offers.is_empty() and listing.party.size < listing.seats {
    <span class="my-part badge">"Doesn't fit your calendars"</span>
  }
}

view PartyLine(listing: Listing) {
  live left = listing.seats - listing.party.size

  <p class="party-line">
    <span class="pips" aria-hidden="true">
      for seat in 0..listing.seats { <i class.taken={seat < listing.party.size}></i> }
    </span>
    <span class="party-names">
      if listing.party.is_empty() {
        "Nobody yet"
      } else {
        {listing.party.map(it => it.name).join(", ")}
      }
    </span>
    <span class="seats">
      if @left == 0 { "Full" } else { "{@left.with_noun("seat", "seats")} left" }
    </span>
  </p>
}
