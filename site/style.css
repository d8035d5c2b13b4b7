@import "stet/look";

/* The main color is cochineal, the red of Andean weaving. */
@palette { color: #9c2449; gray: warm }

:root {
  --straw: #f5eddd;
  --sky: linear-gradient(#b9dcf0, #fbefd5);
  --font-heading: "Iowan Old Style", "Palatino Linotype", Georgia, "Noto Serif", serif;
  --font-size: 1rem;
  --radius: 0.6rem;

  /* A variety's name follows its small picture. What goes under the name is indented to match. */
  --small-picture: 2.6rem;
  --picture-gap: 0.6rem;
  --name-indent: calc(var(--small-picture) + var(--picture-gap));
}

@media screen and (prefers-color-scheme: light) {
  :root { --background: #fdfaf4 }
}

@media screen and (prefers-color-scheme: dark) {
  :root { --straw: #26211d; --sky: linear-gradient(#141c36, #3b3350) }
}

h1 { font-size: clamp(1.6rem, 1.2rem + 1.8vw, 2.3rem); line-height: 1.15 }
h2 { font-family: var(--font-heading); font-size: 1.35rem }
hgroup > p { max-width: 44rem }

/* A woven band runs along the top of every screen. */
.weave {
  height: 6px;
  background: repeating-linear-gradient(
    90deg,
    #9c2449 0 44px, #e9a62f 44px 52px, #2c6e63 52px 72px, #f3e6c8 72px 76px,
    #4b2a6b 76px 100px, #f3e6c8 100px 104px, #2c6e63 104px 124px, #e9a62f 124px 132px
  );
}

.brand { font-family: var(--font-heading) }
main > .brand { display: flex; gap: 0.5rem; justify-content: center; align-items: center; font-size: 1.2rem; color: inherit; text-decoration: none }

.sign-in { width: 100%; max-width: 24rem; margin-inline: auto }
.signed-out { visibility: hidden }
.sign-in-again { width: 26rem; border: 0; background: none; box-shadow: none }
.sign-in-again[open] { display: grid; gap: 1rem }
.sign-in-again > .row { order: -1 }
.sign-in-again::backdrop { background: var(--background) }
fieldset[name=code] { display: contents }

.variety-link { display: inline-flex; max-width: 100%; vertical-align: middle; gap: var(--picture-gap); align-items: center; color: inherit; font-weight: 550; text-decoration: none }
.variety-link span { min-width: 0 }
.variety-link:hover { color: var(--primary-text) }
.variety-links { --gap: 0.3rem 1.2rem; margin: 0; padding: 0; list-style: none }
.variety-links li { margin: 0 }

/* Two short fields that sit side by side, even on a phone. */
.pair { display: grid; grid-template-columns: 1fr 1fr; gap: 1rem; align-items: start }

.cards { display: grid; grid-template-columns: repeat(auto-fill, minmax(min(var(--card-width, 26rem), 100%), 1fr)); gap: 1rem; align-items: start }
.card .heading { flex-wrap: nowrap; justify-content: space-between; align-items: start }
.card.stack > p { margin: 0 }
.card progress { display: block; width: 100%; margin-bottom: 0.4rem }
.zone-tag svg { display: inline; margin-inline-end: 0.3rem; vertical-align: -0.18em }

.languages { --gap: 1.2rem; justify-content: center; margin-top: 2rem; font-size: 0.875rem }
label [role=combobox] { width: 100% }

/* Long names. A name may be one word of 100 letters, so each place that shows one wraps it in one of
   two ways. No other style sheet sets `overflow-wrap`, and test/narrow_phone.py checks the result.

   Text that shares a line with a picture or a button keeps its words whole. It's as wide as its
   longest word, so what doesn't fit beside it goes underneath, and a word only breaks if it's too
   long for a line of its own. A list's rows do that, and so does anything that's `whole-words`. */
.list > li > div, .whole-words { overflow-wrap: break-word }
.list > li, .list > li > .row { flex-wrap: wrap; max-width: 100% }
:where(.list > li) > div { flex-basis: min-content }
.list > li > div > small { white-space: normal }

/* Everywhere else a name shrinks to the width that it's given, however few letters that leaves on a
   line. Give `wraps` to any other element whose words include a name. */
:is(h1, h2, h3, hgroup > p, .variety-link, .zone-tag, .toast, .wraps):not(.list > li > div *, .whole-words, .whole-words *) { overflow-wrap: anywhere }
button.wraps { min-width: fit-content; max-width: 100%; height: auto; padding-block: 0.25rem; white-space: normal }
