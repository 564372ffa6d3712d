@import "stet/look";

/* The build works out the page's colors from this one. Styles that only one file's views use are
   in a sheet beside that file. */
@palette { color: #4650d8 }

:root { --radius: 8px }

/* The frame */

/* The mark is a television's test card. */
.color-bars {
  flex: none;
  width: 1.75rem;
  height: 1.25rem;
  border-radius: 4px;
  border-block-end: 4px solid #3a3f55;
  background: linear-gradient(
    to right,
    #d9d9d9 0 14.3%, #f2cf2e 0 28.6%, #2fc6d4 0 42.9%, #37b85a 0 57.1%,
    #d14bc4 0 71.4%, #e5484d 0 85.7%, #3f54e0 0
  );
}

.shell nav .badge { margin-inline-start: auto; background: var(--destructive-fill); color: var(--destructive-foreground) }
.jump { margin-block-start: 0.75rem; justify-content: start; border: 1px solid var(--border); color: var(--muted-foreground) }
.jump .shortcut { margin-inline-start: auto }
.me { flex-wrap: nowrap; justify-content: space-between }
.me a { display: flex; align-items: center; gap: 0.5rem; min-width: 0; margin-inline-end: auto; color: inherit; text-decoration: none }
.me a .wide-only { overflow: hidden; text-overflow: ellipsis; white-space: nowrap }

/* Parts of several screens */

h1 { overflow-wrap: anywhere }
main section { border-block-start: 1px solid var(--border) }
.alert { max-width: none }
.lapses, dialog p { overflow-wrap: anywhere }
.facts { display: flex; flex-wrap: wrap; align-items: center; gap: 0.25rem 0.875rem; overflow-wrap: anywhere }
.list small { white-space: normal; overflow-wrap: anywhere }
.field-pair { display: grid; grid-template-columns: repeat(auto-fit, minmax(11rem, 1fr)); gap: 1rem }
.prose { max-width: 70ch; white-space: pre-wrap; overflow-wrap: anywhere }
.quirk-number { color: var(--muted-foreground); font-variant-numeric: tabular-nums; white-space: nowrap }
.reference { color: var(--foreground); font-weight: 500; text-decoration: none; overflow-wrap: anywhere }
.reference:hover { color: var(--primary-text); text-decoration: underline }
.reference.past { color: var(--muted-foreground); font-weight: 400 }
.attach { display: grid; grid-template-columns: minmax(0, 1fr) auto; align-items: start; gap: 0.5rem }
.attached > li { flex-wrap: nowrap }

@media (width >= 70rem) {
  .columns { display: grid; grid-template-columns: minmax(0, 1fr) 19rem; align-items: start }
}

/* Settings */

code { padding: 0; background: none; overflow-wrap: anywhere }

code.value {
  padding: 0.125rem 0.375rem;
  border-radius: 4px;
  background: var(--selected);
  color: var(--primary-text);
  font-weight: 600;
  white-space: pre-wrap;
}

.workaround {
  display: grid;
  gap: 0.5rem;
  padding: 0.875rem 1rem;
  border: 1px solid var(--border);
  border-radius: var(--radius);
  list-style: none;
}

.workaround li { display: flex; align-items: baseline; justify-content: space-between; gap: 0.75rem; margin: 0 }
.workaround button { flex: none }
.setting-names { display: block; color: var(--muted-foreground) }
.setting-row { display: grid; grid-template-columns: 3fr auto 2fr auto; align-items: baseline; gap: 0.5rem }
.setting-row input { width: 100%; min-width: 0; font-family: var(--font-mono, monospace) }
.setting-row > button { align-self: start }
.setting-row .field-error { overflow-wrap: anywhere }
.sheet td { padding-block: 0.625rem; vertical-align: baseline }
.sheet .ruling-buttons { margin-block-start: 0.625rem }
.sheet tr:has(.is-clash) { --row-background: var(--destructive-soft) }

@media (width >= 40rem) {
  .sheet td:first-child { min-width: 16.5rem }
}

@media (width < 40rem) {
  .setting-row { grid-template-columns: auto 1fr auto; margin-block-end: 0.5rem }
  .setting-row > :first-child { grid-column: 1 / -1 }

  /* A line of the sheet is a card here, and is plain without its columns' labels. */
  .sheet tr { padding-inline: 0.5rem }
  .sheet td { padding-block: 0 }
  .sheet td::before { display: none }
}

/* Signing in */

.doorway { max-width: 28rem; padding-block-start: 12vh }
.doorway .brand { display: flex; align-items: center; gap: 0.75rem; font-size: 1.25rem; font-weight: 650; color: inherit; text-decoration: none }
.doorway .color-bars { width: 3rem; height: 2.125rem; border-block-end-width: 7px }
.shell .doorway .brand { display: none }
.refusal { font-size: 1.25rem }
.sign-in { width: 100%; margin-inline: auto }
.signed-out { visibility: hidden }
.sign-in-again { width: 26rem; border: 0; background: none; box-shadow: none }
.sign-in-again[open] { display: grid; gap: 1rem }
.sign-in-again > .row { order: -1 }
.sign-in-again::backdrop { background: var(--background) }
fieldset[name=code] { display: contents }
