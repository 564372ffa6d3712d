@import "stet/look";

/* The build works out the page's colors from this one. */
@palette { color: #4650d8; gray: cool }

:root { --radius: 8px }

/* The mark is a television's test card. */
.color-bars {
  flex: none;
  width: 1.75rem;
  height: 1.25rem;
  border-radius: 4px;
  border-block-end: 4px solid #1c2030;
  background: linear-gradient(
    to right,
    #d9d9d9 0 14.3%, #f2cf2e 0 28.6%, #2fc6d4 0 42.9%, #37b85a 0 57.1%,
    #d14bc4 0 71.4%, #e5484d 0 85.7%, #3f54e0 0
  );
}

/* The frame */
.me { flex-wrap: nowrap; justify-content: space-between }
.me a { display: flex; align-items: center; gap: 0.5rem; min-width: 0; color: inherit; text-decoration: none }
.me a .wide-only { overflow: hidden; text-overflow: ellipsis; white-space: nowrap }
.shell nav .badge { margin-inline-start: auto }

/* Parts of several screens */
.facts { display: flex; flex-wrap: wrap; align-items: center; gap: 0.25rem 0.875rem }
.field-pair { display: grid; grid-template-columns: repeat(auto-fit, minmax(11rem, 1fr)); gap: 1rem }
.prose { max-width: 70ch; white-space: pre-wrap; overflow-wrap: anywhere }
h1 { overflow-wrap: anywhere }
.quirk-number { color: var(--muted-foreground); font-variant-numeric: tabular-nums; white-space: nowrap }
.reference { color: var(--foreground); font-weight: 500; text-decoration: none; overflow-wrap: anywhere }
.reference:hover { color: var(--primary-text); text-decoration: underline }
.reference.past { color: var(--muted-foreground); font-weight: 400 }
.attach { display: grid; grid-template-columns: minmax(0, 1fr) auto; align-items: start; gap: 0.5rem }
.attached > li { flex-wrap: nowrap }

/* Settings */
code { padding: 0; background: none; overflow-wrap: anywhere }
code.value { padding: 0.125rem 0.375rem; border-radius: 4px; background: var(--selected); color: var(--primary-text); font-weight: 600; white-space: pre-wrap }
.workaround { display: grid; gap: 0.5rem; margin: 0; padding: 0.875rem 1rem; border: 1px solid var(--border); border-radius: var(--radius); background: var(--muted); list-style: none }
.setting-names { display: block; color: var(--muted-foreground) }
.setting-row { display: grid; grid-template-columns: 3fr auto 2fr auto; align-items: baseline; gap: 0.5rem }
.setting-row input { width: 100%; min-width: 0; font-family: var(--font-mono, monospace) }
.setting-row button { align-self: start }

/* Sheets and clashes */
.demands { display: grid; gap: 0.5rem; margin: 0; padding: 0; list-style: none }
.demands > li { display: grid; grid-template-columns: 6.5rem minmax(0, 1fr); align-items: baseline; gap: 0.75rem }
.demands > li > div { display: grid; gap: 0.25rem; justify-items: start }
.demands .reference { font-weight: 400 }
.demands.clashing code.value { background: var(--destructive-fill); color: var(--destructive-foreground) }
.sheet td { padding-block: 0.625rem; vertical-align: baseline }
.sheet tr:has(.is-clash) { --row-background: var(--destructive-soft) }
.clashes { display: grid; grid-template-columns: repeat(auto-fill, minmax(min(100%, 25rem), 1fr)); gap: 1rem }
.clash { display: flex; flex-direction: column; gap: 0.75rem; padding: 1rem; border: 1px solid var(--border); border-radius: var(--radius); background: var(--card) }
.clash h3 { display: flex; align-items: center; gap: 0.5rem; margin: 0; font-size: 1rem }
.clash h3 svg { flex: none; color: var(--destructive) }
.clash footer { display: block; margin-block-start: auto; padding-block-start: 0.625rem; border-block-start: 1px solid var(--border); color: var(--muted-foreground); font-size: 0.8125rem }

/* Planning what to retire */
.planner { display: grid; grid-template-columns: 20rem minmax(0, 1fr); align-items: start; gap: 2rem }
.chooser { position: sticky; top: 1rem; display: flex; flex-direction: column; gap: 0.75rem; max-height: calc(100dvh - 9rem) }
.chooser ul { margin: 0 -0.5rem; padding: 0; overflow-y: auto; list-style: none }
.chooser li { display: flex; align-items: center; gap: 0.5rem; padding-inline: 0.5rem; border-radius: 6px }
.chooser li:has(:checked) { background: var(--selected) }
.chooser label { flex: 1; padding-block: 0.5rem }
.outcome { --gap: 1.5rem }
.outcome li { flex-wrap: nowrap }
.outcome small .reference { font-weight: 400 }
.freed { padding: 1rem; border-radius: var(--radius); background: var(--success-soft) }
.planner header { display: flex; align-items: center; justify-content: space-between; gap: 1rem }

@media (width < 64rem) {
  .planner { grid-template-columns: minmax(0, 1fr) }
  .chooser { position: static; max-height: 22rem }
}

/* The overview */
.stats dt a { color: inherit; text-decoration: none }
.stats dt a:hover { text-decoration: underline }
.first-steps { display: grid; grid-template-columns: repeat(auto-fit, minmax(14rem, 1fr)); gap: 1rem; padding: 0; list-style: none }
.first-steps li { display: grid; align-content: start; gap: 0.5rem; margin: 0 }
.first-steps svg { width: 1.5rem; height: 1.5rem; color: var(--primary-text) }
.first-steps a { font-weight: 600 }
.first-steps p { color: var(--muted-foreground) }

/* The history */
.history { margin: 0; padding: 0; list-style: none; color: var(--muted-foreground) }
.history li { position: relative; display: grid; gap: 0.125rem; margin: 0; padding: 0 0 0.875rem 1.25rem; overflow-wrap: anywhere }
.history li::before { content: ""; position: absolute; inset: 0.7rem auto -0.7rem 3px; border-inline-start: 1px solid var(--border) }
.history li:last-child::before { content: none }
.history li::after { content: ""; position: absolute; inset: 0.45rem auto auto 0; width: 7px; height: 7px; border-radius: 50%; background: var(--input) }
.history small { color: var(--foreground); font-family: var(--font-mono, monospace) }
.history time { font-size: 0.75rem }

/* Signing in */
.doorway { max-width: 28rem; padding-block-start: 12vh }
.doorway .brand { display: flex; align-items: center; gap: 0.75rem; font-size: 1.25rem; font-weight: 650; color: inherit; text-decoration: none }
.doorway .color-bars { width: 3rem; height: 2.125rem; border-block-end-width: 7px }
.sign-in { width: 100%; margin-inline: auto }
.signed-out { visibility: hidden }
.sign-in-again { width: 26rem; border: 0; background: none; box-shadow: none }
.sign-in-again[open] { display: grid; gap: 1rem }
.sign-in-again > .row { order: -1 }
.sign-in-again::backdrop { background: var(--background) }
fieldset[name=code] { display: contents }
