# No Variety in One Field

Families in the Andes keep many native potatoes, and a variety that grows in just one place can be lost to one frost or blight. This web app, in Spanish and English, helps a community to find those varieties and give each a second home.

Each family has one account, where it plans its fields and offers its spare seed. A coordinator groups the fields into *zones* that tend to fail together. A variety is *protected* once it's planned in two different zones, and until then the app suggests whose seed could go to which field. Visitors can browse the varieties, but can't see who keeps them.

## Protecting your first variety

You need Stet, and Node 22.15 or later. Start the server from this folder, where it will save to data/.

    ADMIN_EMAIL=you@example.com ADMIN_PASSWORD=papas-nativas-2027 stet run

Open http://127.0.0.1:8080, and sign in with that address and password. If the page is in Spanish, press "English" at its foot. It says "Nothing is planned for this season yet". Your account, "Admin", is also a family and a coordinator, so it can take every step. Room, plantings and seed are all counted in seed potatoes.

1. On **Varieties**, press "Add a variety", name it Ruki, and save. It's "Not planted".
2. On **Fields**, add a field named Pampa and one named Loma, each with room for 50. On Pampa, press "Plant a variety", and plant 20 Ruki. It's now "Zone unknown".
3. On **Zones**, add Puna at 4100 meters and Valley at 3600. Tick Pampa, press "Move the ticked fields to", and choose Puna. Move Loma to Valley in the same way.
4. Open **Risk**. It says "1 variety is one frost or blight away from being lost", and lists Ruki under "If Puna failed".
5. On **Suggestions**, Ruki is "Waiting for seed". Press "Offer seed", and offer 12. A card now suggests taking Ruki from Puna to Valley, with "10 seed potatoes from Admin" for Loma.
6. Press "Plant our own seed". **Risk** now says "Every planted variety is in at least two zones", and on **Fields**, Ruki is "Protected" in both Pampa and Loma.

To bring in other families, open People in the account menu. There you invite them, let in those who have joined by themselves, and name coordinators. Until mail is set up, the server prints each mail. When the suggested seed is another family's, you ask for it, they hand it over on **Seed**, and you add it to your plan. It protects nothing until that last step.

During a season, families report any plantings that they lose. At its end, a coordinator closes it on **Risk**. What each field held in that season becomes its family's *harvest* in place of the last, every offer *lapses* until its family makes it again, and the families plan their fields anew. NOTES.md has the finer rules.

## What's proved

The promises below use these words.

- A field *counts* if its plan is for this season, and its family hasn't left, by being disabled or made a visitor. Other fields protect nothing, so a zone *has* a variety only if it's in a field there that counts.
- Until it ends, a request *holds* room in the field that it's for. It also holds its seed, until that's handed over.
- Offered seed is *free* if no request holds it, its offer hasn't lapsed and its family hasn't left. Unplanted room is *free* if no request holds it and its field counts.
- Seed is *on its way* from when it's asked for until it's planted or the request ends, unless the suggestions leave that request out. They leave out an unanswered request for seed that has lapsed or whose family has left, and any request for a field that doesn't count. Such a request still holds its room.

`stet prove` proves these promises for every input.

- **Protected means two zones.** The catalog and a variety's screen tell a family that it's protected exactly when it's in fields that count in two different zones. The other standings there are right too, and so is the list of what each zone's failure would take, which is every variety that only that zone has.
- **A family's things are its own.** Nobody else can change its fields or offers, or ask for seed for its fields, except that a coordinator chooses each field's zone and closes the season that its plans and offers are for. Only the giver hands seed over or declines, and only the receiver plants it or cancels. Only a coordinator changes a zone, puts a field in one, corrects a variety or closes a season.
- **Visitors aren't told who keeps a variety.** What a query tells a visitor depends only on the catalog, the closed seasons and their own name. This covers the queries in src/privacy.stet, which today are all but the coordinators' list of people. It doesn't cover mutations or timing, and a visitor can still guess, in the two ways under "Limits".
- **The suggestions help, and fit together.** Each takes 1 to 10 seed potatoes of an unprotected variety to a zone that doesn't have it, and has none on its way. No variety gets two for one zone. Between them they use only seed and room that are free, and never a lapsed offer or a field with a loss.
- **No variety at risk is overlooked.** Each unprotected one gets a suggestion, or one of three true reasons. "On the way" means that the seed on its way would protect it. "Waiting for seed" means that none of its seed is free. "Waiting for room" means that the suggestions leave no free room for it, apart from in fields with a loss, in any zone that doesn't have it and has none on its way. An unanswered request for lapsed seed never makes a variety "On the way", though the room that it holds can leave one "Waiting for room".
- **Seed and room add up.** A field always has room for its plan and for all that requests hold there, and requests never hold more of an offer than its family has spare. Handing seed over takes just what was asked for off the offer, and planting it adds just that to the field. If the request is canceled in between, the seed doesn't go back on offer. Planting a family's own seed takes off the offer just what it adds to the field.

These are proved too:
- When a family leaves, its requests that haven't been handed over end at once, in both directions, and no new one is made until it's back. Otherwise only a request's two families can end it, and none reopens. A family that left under an earlier release may still have unanswered requests.
- Closing a season saves each variety's standing and the totals for good, and replaces the harvests with exactly what each field that counts held. Nothing else changes a harvest. Planting from one adds just the chosen amounts, of varieties that the family itself harvested. The field keeps what it had, unless that was an earlier season's plan, which goes.
- Closing a season makes every offer lapse. Only its own family can bring one back. Until then its seed can't be asked for or planted, except that an earlier request may still be handed over and planted. Clearing lapsed offers removes just the ones that the page names, unless they've been offered again or have an unanswered request.
- A loss takes just the plantings that the page names, and only if each has the number that the page gives. The loss stays saved until the variety is planted there again, or the field is removed or planned for a new season.
- For a family, in the catalog and on a variety's screen, a variety that's in no field that counts is marked "Lost this season" exactly when such a field has lost it. Otherwise it's marked "Not replanted" exactly when it's in the harvest of a family that's still here. Visitors get no marks.
- The planner works out the suggestions from the varieties, seed and room that it's given. It serves the varieties in the order given, and brings each to two zones, counting any that it's told the seed is on its way to, unless its seed or the room in other zones runs out. It suggests fewer than 10 only when the suggestions between them use up what it was given of that offer or that field. Another offer or field may still have more.

The proofs cover the server's own code, up to what a query returns or a mutation saves. They don't cover the page, or a call that panics, and they say what a change does only if it's accepted. They take on trust Stet's store, each caller's identity and role, the saved list of families that have left, and that two zones really are different places.

## What's only tested

`stet test --scripts` runs the tests, which also need Chromium and Python 3. They check these things, which aren't proved:

- A good request is accepted, and a bad one gets a plain refusal. src/model.tests compares generated calls with a plain model.
- Following all the suggestions is never refused, and protects each variety that they bring to two zones.
- The planner is given all the free seed, with the varieties that are in one zone first, and prefers the fields and offers that NOTES.md says.
- No mutation tells a visitor who keeps a variety. Tests compare all that visitors are sent in pairs of communities that keep different ones.
- Only a coordinator lets a family in, renames anyone or sees the list of people, and only an admin names a coordinator. A family that's disabled or made a visitor goes on the list of those who have left.
- The other queries are right, such as a variety's keepers, a family's offers and requests, and the standings beside its own fields and harvest.
- A step is taken only once, through races, lost replies and crashes, and data from earlier releases still opens.
- Each query that reads the fields takes under half a second among 3,000 of them.
- The page does what it should, including the example above, and a dialog that's left open takes only what it showed. Scripts also open it with 1,300 varieties, and at a phone's width with the longest names.

A few rules aren't proved, but are checked on every change. No row that's in use names a missing variety, no field is put in a missing zone, and no variety is both planned and lost in one field. No variety or zone gets another's name, and every new name has something visible in it. Which names count as the same, or as visible, is only tested.

## Limits

- **The suggestions needn't be the best arrangement.** When other zones have about one place for each variety, many can be left out that would have fitted.
- **A visitor can still guess at a family's varieties.** Each variety's id shows when it was added, and those that were added together are likely one family's. And if just one family planned a season, its standings show exactly that family's varieties.
- **A second tap is dropped for one second.** "Let in", a request's buttons and a suggestion's button are dimmed for a second after their screen's rows change, or a dialog or a menu there closes. A later tap acts on whichever row is there by then.
- **A planting is known by its variety and its number.** So if 5 Ruki are replaced by another 5 Ruki while a family is being asked about a loss, agreeing loses the new ones.
- **It hasn't been tried on a real phone,** and no native speaker has read the Spanish.

## Known bugs

- The invisible characters U+FFFC, U+2800 and U+1D159 make a name count as new. So two zones can read alike, and wrongly protect a variety. U+202E in a person's name reverses the words after it.
- A variety's screen says that nobody offers seed when it has all been asked for, and that no field has room when none is planned yet.
- Planting a harvest of 1,300 varieties takes about 9 seconds. On a processor that's six times slower, it fails after a minute and blames the connection.
- In Spanish, People can't be searched by role.
- The catalog's search doesn't take an acute accent for an apostrophe.
- On a phone, a notice covers the navigation bar.
- On Fields, the line that says what a field had last time doesn't wrap inside a word. So a variety whose name is one word of 40 letters can make the screen 396 wide on a phone that's 360 wide, though 35 letters fit.

## Putting it online
Stet's pages are experimental, and `stet doc KNOWN.pages` lists their known bugs.

For a hosting service, run `stet release --verify --target x86_64-linux-gnu` and then `stet deploy docker`, which adds a Dockerfile and out/backup. Ship everything in out/, and give it these settings. `stet doc DEPLOY BACKUPS` has the rest.
- HOST=0.0.0.0 serves other machines, and PORT is 8080 by default. HOSTS lists the names that people call it by, separated by commas, such as notes.example.com or a router's nas.lan or nas.fritz.box. The server refuses any other, apart from an address or a local name such as localhost.
- STET_BEHIND_PROXY=https says that a proxy in front of it handles TLS. With no proxy, as on a local network, set it to `none`. Passwords and cookies then travel unencrypted.
- DATA is the folder that it saves in, which has to be on a disk that lasts. After the first start, set DATA_THERE=1, so that it won't start empty if that disk is missing. Back it up with `out/backup --from FOLDER --to NEW_FOLDER`, and never with cp.
- ADMIN_EMAIL and ADMIN_PASSWORD add an admin. Use an address that's yours, since its mail can reset the password. If no admin can sign in, a new address adds another.
- SMTP is the mail relay's HOST:PORT, and SMTP_LOGIN is user:password@HOST if it needs a login. MAIL_FROM is the sender's address, and SITE_URL is where a mail's links lead.

Admins can demote or disable each other. A server that has never been given an admin still starts, but nobody can let a family in.

## Finding your way

| Where | What's there |
|-|-|
| src/state.stet, rows.stet | What's saved |
| src/may_change.stet, agreement.stet, seed_flow.stet, carry_over.stet | The rules for every change |
| src/access.stet | Who may see what |
| src/facts.stet, privacy.stet | The words that the claims use, and the proofs about visitors |
| src/protection.stet, planner.stet | The two-zone rule and the suggestions, as pure functions |
| src/standings.stet, stocks.stet, on_the_way.stet | How the varieties stand, and which seed is free or on its way |
| The rest of src/ | What the page calls, with its tests beside it |
| site/src/, site/catalogs/es.json | The screens, and their Spanish |
| test/, slow/ | Scripts that run the built server. The gate leaves out slow/ |

The page uses Stet's look, data tables, dialogs, menus, toasts, combobox and icons. It leaves out extra/sortable, since the fields in a zone have no order, and ticking rows moves hundreds more easily than dragging does. It leaves out tabs and tooltips, so that nothing that's waiting for a family is hidden, on a phone least of all. The form that plants a harvest is a plain list and not a data table or a MultiSelect, since every row starts ticked and has a number to change, and none may be out of sight on another page.
