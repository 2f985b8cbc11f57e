@import "stet/look";
@import "./timeline.css";

@palette { color: #6b3fa0; gray: warm }

:root {
  --font-heading: "Iowan Old Style", "Palatino Linotype", Palatino, Georgia, "Liberation Serif", serif;

  /* Real evenings are always violet, and story days are always gold. */
  --real: light-dark(#5b3491, #c9aef5);
  --real-tint: light-dark(#f1eafb, #2b2140);
  --story: light-dark(#7d5200, #f0c36a);
  --story-tint: light-dark(#fbf1da, #372b12);
  --flag: light-dark(#b3261e, #ff9b91);
  --flag-tint: light-dark(#fdecea, #3d1b18);
}

/* Signing in */
.welcome { display: flex; flex-wrap: wrap; align-content: center; align-items: center; gap: 2rem 4rem; max-width: 68rem; min-height: 90dvh; margin-inline: auto; padding: 2rem 1rem }
.welcome > :first-child { --gap: 1.25rem; flex: 1 1 30rem }
.welcome h1 { font-size: clamp(2.2rem, 5vw, 3.4rem); line-height: 1.05 }
.sign-in { width: 100%; max-width: 24rem; margin-inline: auto }
.sign-in-again { width: 26rem; border: 0; background: none; box-shadow: none }
.way-back { display: grid; gap: 1rem }
.way-back > .row { order: -1 }
.sign-in-again::backdrop { background: var(--background) }
fieldset[name=code] { display: contents }

/* A dialog doesn't inherit visibility, and notices and toasts move into whichever one is on top. So
   this hides each element after the sign-in dialog, which is first, and all in it but the way back. */
.sign-in-again ~ *, .sign-in-again ~ * *, .sign-in-again :not(.way-back, .way-back *) { visibility: hidden !important }

/* The frame */
.shell > header, .shell > header > nav { background: #281c3d }
.shell > header { --secondary: #42325f; --accent: #42325f; --popover: #33254d; --muted-foreground: #c3b8d6 }
body { overflow-wrap: anywhere }
.brand { flex: 1 1 0; min-width: 0; max-width: max-content; font-size: 1.15rem }
.clipped { overflow: hidden; text-overflow: ellipsis; white-space: nowrap }
.account-name { max-width: 10rem }
@media (max-width: 60rem) { .account-name { display: none } }
h1 { font-size: 2.1rem }
h2, h3 { font-family: var(--font-heading) }
h2 { font-size: 1.3rem }
main > section { border-color: var(--border); border-top-width: 1px }
:is(.card, .calendar-panel, .trouble) :is(p, ul) { max-width: none; margin-block: 0 }
.card > header { margin: 0 }
.list small { white-space: normal }
.list small.success, :is(.preview, .plan) .success { display: flex; align-items: center; gap: .25rem; color: var(--success) }
.short-form { max-width: 32rem }
.cards { display: grid; grid-template-columns: repeat(auto-fill, minmax(min(17rem, 100%), 1fr)); gap: 1rem; padding: 0; list-style: none }
.quiet-link { color: inherit; text-decoration: none }
.quiet-link:hover { text-decoration: underline }

/* The world's months */
.months { display: grid; gap: .5rem }
.month { display: grid; grid-template-columns: 1fr 7.5rem auto; gap: .5rem; align-items: start }
.month input { width: 100% }

/* The two calendars */
.real { --tone: var(--real); --tint: var(--real-tint) }
.story { --tone: var(--story); --tint: var(--story-tint) }
.calendar-panel { display: grid; gap: .5rem; padding: 1rem; border: 0; border-radius: var(--radius); background: var(--tint) }
.calendar-panel > :is(legend, h2) { float: left; display: flex; align-items: center; gap: .4rem; margin: 0; color: var(--tone); font: 600 .8rem var(--font-sans); letter-spacing: .06em; text-transform: uppercase }
.story-range { min-height: 1.5em; color: var(--story); font-weight: 600 }
.story-days { display: inline-flex; align-items: center; gap: .3rem; padding: .1rem .5rem; border-radius: 1rem; background: var(--story-tint); color: var(--story); font-weight: 600 }
.evening-tile { display: grid; flex: none; align-self: start; width: 4rem; padding: .4rem 0; border-radius: var(--radius); background: var(--real-tint); color: var(--real); font-size: .75rem; font-weight: 600; line-height: 1.25; text-align: center; text-transform: uppercase }
.evening-tile b { font: 700 1.75rem/1.05 var(--font-heading) }

/* Forms */
dialog.roomy { width: 38rem }
.long-form { max-width: 42rem }
.long-form > :not(footer) button { margin-block-start: .5rem; margin-inline-end: .5rem }
.field-row { display: grid; grid-template-columns: repeat(auto-fit, minmax(7.5rem, 1fr)); gap: .75rem; align-items: start }

/* The board */
.sessions { display: grid; gap: .75rem; padding: 0; list-style: none }
.session-card { position: relative; display: flex; gap: 1rem }
.session-card > .stack { --gap: .5rem; flex: 1; min-width: 0 }
.session-card h2 { margin: 0; font-size: 1.4rem }
.facts { display: flex; flex-wrap: wrap; align-items: center; gap: .25rem 1rem; color: var(--muted-foreground); font-size: .9rem }
.facts > span { display: inline-flex; align-items: center; gap: .3rem }
.session-card:hover { border-color: var(--primary) }
.session-card.canceled h2 { color: var(--muted-foreground); text-decoration: line-through }
.cover-link { color: inherit; text-decoration: none }
.cover-link::after { content: ""; position: absolute; inset: 0 }
.session-card .row { justify-content: space-between }
.my-part { max-width: 100%; height: auto; white-space: normal }
.party-line { display: flex; flex-wrap: wrap; align-items: center; gap: .25rem .6rem; padding-top: .6rem; border-top: 1px solid var(--border); font-size: .9rem }
.party-line .seats { margin-inline-start: auto; color: var(--muted-foreground) }
.pips { display: flex; flex-wrap: wrap; gap: 3px }
.pips i { width: .6rem; height: .6rem; border: 1.5px solid var(--real); border-radius: 50% }
.pips .taken { background: var(--real) }

/* Beside the board */
.weeks { display: grid; grid-template-columns: repeat(7, 1fr); gap: .25rem; justify-items: center }
.weeks small { color: var(--real) }
.day { display: grid; place-items: center; width: 2.1rem; height: 2.1rem; border-radius: 50%; color: inherit; text-decoration: none }
.day.past { color: var(--muted-foreground) }
.day.today { font-weight: 800; text-decoration: underline 2px; text-underline-offset: 4px }
.day.others { box-shadow: inset 0 0 0 1.5px var(--real); color: var(--real); font-weight: 600 }
.day.mine { background: var(--real); color: var(--background); font-weight: 600 }
.legend .day { width: .8rem; height: .8rem }
.just-played { --tone: var(--muted-foreground); --tint: var(--secondary) }
.side-link { display: grid; color: inherit; text-decoration: none }
.side-link b { font: 700 1.1rem var(--font-heading) }
.side-link small { color: var(--tone) }
.side-link:hover b { text-decoration: underline }

/* A session */
.two-columns { display: grid; grid-template-columns: minmax(0, 1fr) 22rem; gap: 1.5rem; align-items: start }
.two-columns > .stack { --gap: 1rem }
.both-calendars { display: grid; grid-template-columns: repeat(auto-fit, minmax(15rem, 1fr)); gap: 1rem }
.both-calendars > * { align-content: start }
.big-date { font: 700 1.4rem/1.2 var(--font-heading) }
.seat-buttons { display: grid; flex: none; gap: .25rem }
.private-notes { border-style: dashed; background: none }
.private-notes > button { justify-self: start }
.prose-text { max-width: 42rem; font: 1.15rem/1.55 var(--font-heading); white-space: pre-line; overflow-wrap: anywhere }
@media (max-width: 56rem) { .two-columns { grid-template-columns: minmax(0, 1fr) } }

/* Flags */
.trouble { display: grid; gap: .75rem; padding: 1rem; border: 1px solid color-mix(in srgb, var(--flag) 35%, transparent); border-radius: var(--radius); background: var(--flag-tint) }
.trouble > h2 { display: flex; align-items: center; gap: .5rem; margin: 0; color: var(--flag); font: 600 1rem var(--font-sans) }
.trouble.banner { display: flex; align-items: center; gap: .5rem; padding-block: .75rem; color: var(--flag); text-decoration: none }
.trouble.banner .end { margin-inline-start: auto; text-decoration: underline }
.flagged-session h3 { margin: 0 0 .25rem; font-size: 1.15rem }
.flagged-session h3 a { color: inherit }
.flagged-session h3 small { font: 400 .85rem var(--font-sans) }
.reasons { display: grid; gap: .25rem; margin: 0; padding-inline-start: 1.1rem; list-style: disc }
.reasons ::marker { color: var(--flag) }
.remedy { justify-content: space-between; font-weight: 600 }
.preview { min-height: 1.5rem }
.preview.stale, .plan.stale { opacity: .5 }
.session-card.flagged { border-color: var(--flag) }
.session-card .reasons { color: var(--flag); font-size: .9rem }
.shell nav a { position: relative }
.nav-count { min-width: 1.2rem; padding-inline: .3rem; border-radius: 1rem; background: var(--flag); color: var(--background); font-size: .75rem; font-weight: 700; line-height: 1.2rem; text-align: center }

/* The plan */
.plan > h3 { margin: 0; font: 600 1rem var(--font-sans) }
.moves { display: grid; gap: .75rem; max-width: none; margin: 0; padding: 0; list-style: none }
.moves li { margin: 0; padding-inline-start: .75rem; border-inline-start: 3px solid var(--story) }
.moves p, .flags-left p { margin: 0 }
.moves a { color: inherit; font: 700 1.15rem var(--font-heading) }
.shift b { color: var(--story) }
.planned-days { display: inline-flex; align-items: center; gap: .3rem; padding: .1rem .5rem; border: 1px dashed var(--story); border-radius: 1rem; color: var(--story); font-weight: 600 }
.flags-left { padding-top: .75rem; border-top: 1px solid var(--border) }

/* Characters */
.character-card { position: relative; display: flex; gap: .75rem; align-items: start }
.character-card:hover { border-color: var(--primary) }
.character-card h3 { margin: 0; font-size: 1.2rem }
.character-card .whereabouts { margin-top: .4rem; color: var(--story); font-weight: 600 }
.portrait { display: flex; flex: 1 1 18rem; align-items: center; gap: 1rem }
.portrait > :first-child { width: 3.5rem; height: 3.5rem; font-size: 1.4rem }

/* The chronicle */
td { overflow-wrap: break-word }
.entry { display: grid; min-width: min(18rem, 100%); padding-block: .25rem }
.entry a { font: 700 1.15rem var(--font-heading) }
.excerpt { display: -webkit-box; max-width: 28rem; margin: .25rem 0 0; overflow: hidden; font-weight: 400; -webkit-box-orient: vertical; -webkit-line-clamp: 2 }

/* A phone, where the main links are along the bottom */
@media (max-width: 40rem) {
  h1 { font-size: 1.8rem }
  .nav-count { position: absolute; top: .2rem; left: calc(50% + .4rem) }
  .session-card { gap: .75rem; padding: .9rem }
  .party-names { flex-basis: 100%; order: 1 }
  td, tbody th { overflow-wrap: anywhere }
}
