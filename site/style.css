@import "stet/look";

/* Plum leaves green, amber and red free to say how a check came out. */
@palette { color: #8a2f7a; gray: warm }

:root { --radius: 10px; --font-size: 15px }

/* A plain <bdi> isn't enough, since U+2069 or a paragraph separator in the text would end it. */
.typed { display: inline-block; max-width: 100%; overflow-wrap: anywhere }

/* The frame */
main .brand { display: inline-flex; align-items: center; gap: .5rem; font-weight: 700; color: var(--foreground); text-decoration: none }
main .brand svg { width: 1.5rem; height: 1.5rem; color: var(--primary-text) }
.who { justify-content: space-between; flex-wrap: nowrap }
.who > a { display: flex; align-items: center; gap: .5rem; min-width: 0; color: inherit; text-decoration: none; line-height: 1.25 }
.who > a > span.wide-only { overflow: hidden; text-overflow: ellipsis; white-space: nowrap }
.who small { display: block; color: var(--muted-foreground) }
.who > button { flex: none }
.problem { justify-items: center; padding: 4rem 1.5rem; text-align: center }

/* Signing in */
.welcome { display: grid; grid-template-columns: repeat(auto-fit, minmax(min(20rem, 100%), 1fr)); gap: 2rem 4rem; align-content: center; align-items: center; min-height: 100dvh; max-width: 62rem; margin-inline: auto; padding: 1.5rem }
.welcome h1 { font-size: clamp(1.9rem, 5vw, 3rem); line-height: 1.1; letter-spacing: -.02em }
.steps { display: grid; gap: 1rem; margin: 0; padding: 0; list-style: none; counter-reset: step; color: var(--muted-foreground) }
.steps li { position: relative; padding-inline-start: 2.75rem; counter-increment: step }
.steps li::before { content: counter(step); position: absolute; inset-inline-start: 0; display: grid; place-items: center; width: 2rem; height: 2rem; border-radius: 50%; background: var(--primary); color: var(--primary-foreground); font-weight: 700 }
.steps strong { display: block; color: var(--foreground) }
.sign-in { width: 100%; max-width: 24rem; margin-inline: auto }
.sign-in button { width: 100% }
.signed-out { visibility: hidden }
.sign-in-again { width: 26rem; border: 0; background: none; box-shadow: none }
.sign-in-again[open] { display: grid; gap: 1rem }
.sign-in-again > .row { order: -1 }
.sign-in-again::backdrop { background: var(--background) }
fieldset[name=code] { display: contents }

/* Forms */
.full-width { max-width: none }
.field-row { display: grid; grid-template-columns: repeat(auto-fit, minmax(8.5rem, 1fr)); gap: .75rem; align-items: start }
.code-field { font-family: ui-monospace, monospace; text-transform: uppercase }
.chips { display: flex; flex-flow: row wrap; gap: .4rem; margin: 0; padding: 0; border: 0 }
.chips legend { margin-block-end: .4rem; padding: 0; font-size: inherit; font-weight: 500 }
.chips label { display: flex; align-items: center; gap: .4rem; margin: 0; padding: .35rem .7rem; border: 1px solid var(--border); border-radius: 999px; font-weight: 400; cursor: pointer }
.chips label:has(:checked) { border-color: var(--primary-text); background: var(--selected) }
.chips .field-error { flex-basis: 100% }

/* A code is drawn as a coupon. */
.code { margin-inline-end: .2em; padding: .1em .45em; border: 1px dashed var(--primary-text); border-radius: 6px; background: var(--selected); color: var(--primary-text); font-family: ui-monospace, monospace; font-size: .92em; font-weight: 600; white-space: nowrap; text-decoration: none }
.comparison tr:has(.badge.danger) { --row-background: var(--destructive-soft) }

/* A shopper's screens */
.shopper > main { max-width: 48rem }
.back { display: inline-flex; align-items: center; gap: .35rem; justify-self: start; color: var(--muted-foreground); text-decoration: none }
.reports li { position: relative }
.reports a { color: inherit; font-weight: 500; text-decoration: none }
.reports a::after { content: ""; position: absolute; inset: 0 }
.reports li:hover a { text-decoration: underline }
.reports small { margin-block-start: .25rem }
@media (width < 40rem) { .reports li { flex-wrap: wrap } .reports li > div { flex-basis: 100% } }

/* A finding */
.verdict { --tone: var(--warning); display: flex; gap: .9rem; padding: 1.1rem 1.25rem; border-radius: var(--radius); background: var(--warning-soft) }
.verdict.owed { --tone: var(--success); background: var(--success-soft) }
.verdict > svg { flex: none; width: 1.75rem; height: 1.75rem; color: var(--tone) }
.verdict h2 { margin: 0 0 .2rem; color: var(--tone); font-size: 1.25rem }
.verdict p { margin: 0 }
.facts { display: flex; flex-wrap: wrap; gap: .75rem 2.5rem; margin-block-end: 0 }
.facts dt { color: var(--muted-foreground); font-size: .875em }
.facts dd { margin: 0; font-weight: 600 }
section > .said { margin-block-start: 1rem }
.said { margin-inline: 0; padding: .1rem .9rem; border-inline-start: 3px solid var(--border); white-space: pre-wrap; overflow-wrap: anywhere }
.checklist { display: grid; gap: .85rem; margin-block: 1rem 0; padding: 0; list-style: none }
.checklist li { display: flex; gap: .75rem }
.checklist p { margin: 0; color: var(--muted-foreground) }
.checklist li.failed p { color: var(--destructive) }
.mark { display: inline-grid; flex: none; place-items: center; width: 1.4rem; height: 1.4rem; border-radius: 50%; background: var(--success-soft); color: var(--success) }
.mark.failed { background: var(--destructive-fill); color: var(--destructive-foreground) }
.mark svg { width: .9rem; height: .9rem; stroke-width: 3 }
.checked { display: inline-flex; align-items: center; gap: .5rem; vertical-align: middle }
.checked.cause { color: var(--destructive); font-weight: 600 }
.comparison tr:has(.cause) { --row-background: var(--destructive-soft) }

/* A complaint */
.complaint-link { padding-block: .1rem; overflow-wrap: anywhere }
.complaint-link strong { font-weight: 600 }
.complaint-link small { display: block; color: var(--muted-foreground); font-weight: 400; white-space: nowrap }
.complaint-link a { color: inherit; font-weight: inherit }
.standing { display: inline-grid; gap: .2rem; justify-items: start; vertical-align: middle }
.case { display: grid; grid-template-columns: minmax(0, 1fr) 21rem; gap: 2rem; align-items: start }
.case > .stack { --gap: 1.25rem }
@media (width < 78rem) { .case { grid-template-columns: minmax(0, 1fr) } }
.decision h2, .case aside h2 { margin: 0; font-size: 1.05rem }
.decision form button { flex: 1 }
section > .timeline { margin-block: 1rem }
.timeline { display: grid; margin-block: 0; padding: 0; list-style: none }
.timeline li { position: relative; padding-block-end: 1rem; padding-inline-start: 1.4rem }
.timeline li:last-child { padding-block-end: 0 }
.timeline li::before { content: ""; position: absolute; inset-block-start: .4em; inset-inline-start: 0; width: .65rem; height: .65rem; border-radius: 50%; background: var(--chart-1) }
.timeline li:not(:last-child)::after { content: ""; position: absolute; inset-block: 1.3em -.2em; inset-inline-start: calc(.325rem - 1px); width: 2px; background: var(--border) }
.timeline strong { margin-inline-end: .5rem; font-weight: 600 }
.timeline small { color: var(--muted-foreground); white-space: nowrap }
.timeline p { margin: .15rem 0 0; white-space: pre-wrap; overflow-wrap: anywhere }
.timeline .note::before { background: var(--warning-mark) }
.timeline .note p { padding: .4rem .6rem; border-radius: 6px; background: var(--warning-soft) }
.note-form { display: grid; grid-template-columns: 1fr auto; gap: .5rem; align-items: start }
.case aside > h2 { margin-block-start: .5rem }

/* A promotion's records */
.versions li { flex-wrap: nowrap; align-items: start }
.versions p { margin: .2rem 0 }
.versions .corrected p { color: var(--muted-foreground); text-decoration: line-through }
.trial .columns { --gap: 2rem }
.trial form { flex-basis: 22rem }
.trial .result { flex-basis: 34rem }
.revision { width: min(40rem, 100vw - 2rem); max-width: none }
.revision .field-row:has(> :only-child) { max-width: 12rem }

/* Mismatches */
.setting { color: inherit; text-decoration: none }
.setting:hover { text-decoration: underline }
.bar { display: inline-grid; grid-template-columns: 4rem minmax(3ch, auto); gap: .6rem; align-items: center; font-weight: 600 }
.bar > span { height: .6rem; border-radius: 999px; background: var(--secondary) }
.bar > span > span { display: block; min-width: .6rem; height: 100%; border-radius: inherit; background: var(--chart-1) }
.grant-all p { margin: 0 }
.grant-all .figures { font-size: 1.1rem; font-weight: 600 }

/* Payouts */
.left-out { display: block; font-weight: 400 }
.payout-facts { margin-block-end: 1.5rem }
.ending p { margin: 0 }
.payout-facts dd { overflow-wrap: anywhere }
.tick { display: inline-flex; align-items: center; gap: .4rem; margin: 0; font-weight: 400 }
