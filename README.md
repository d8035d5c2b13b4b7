# No Variety in One Field

A planting plan for potato-keeping families in the Andes, in Spanish and English. Each family plans its own fields and offers its spare seed, and a coordinator groups the fields into zones. The app shows which varieties one failed zone would take, suggests a field in another zone for each, and follows the seed from one family to the other. Families report what they lose, plant any field from last season's harvest, and see which varieties nobody has planted again. Offers lapse when a season closes, until their family offers them again. NOTES.md has its rules.

## Starting it

    ADMIN_EMAIL=you@example.com ADMIN_PASSWORD=… stet run --watch

Open http://127.0.0.1:8081 and sign in. Under People, in the account menu, invite the families or let in those who have joined, and name a coordinator. Your own account starts as "Admin", and you can rename it there. With no mail settings, each mail is printed. The server also starts with no settings at all, but then has no admin to let anyone in. Admins can demote or disable each other.

`stet prove` checks the proofs, and `stet test --scripts` runs the tests. They need Node 22.15 or later, Chromium and Python 3.

## Limits

- **A second tap is dropped for one second.** "Let in", a request's buttons and a suggestion's button are dimmed, and take no tap, for a second after their screen's rows change, or a dialog or a menu there closes. A later tap acts on whichever row is there by then.
- **A planting is known by its variety and its number.** So if 5 Ruki are replaced by another 5 Ruki while a family is being asked about a loss, agreeing loses the new ones.

## What's proved

The proofs cover the server's own code, up to what a query returns or a mutation saves. They don't cover the page, or a call that panics. They say what a change does if it's accepted: that a good one is accepted is only tested. They take on trust Stet's store, each caller's identity and role, the saved list of families that have left, and that two zones really are different places.

The rules below use these words, and src/facts.stet defines those that the claims use.
- A field *counts* if its plan is for this season and its family hasn't left.
- Seed is *free* if no request holds it, its offer hasn't lapsed and its family hasn't left. Room is *free* if no request holds it and its field counts.
- Seed is *on its way* from when it's asked for until it's planted or the request ends. The suggestions leave out a request that nobody has answered, for as long as its offer is lapsed, though it still holds its room.
- A *harvest* is what a field held when the latest season closed.

**Every change.** No mutation can break these rules, and each change is checked against them too.
- Nobody but a family itself changes its fields and offers, or asks for seed for its fields.
- Only the giver hands seed over or declines, and only the receiver plants it or cancels, each in its turn.
- When a family leaves, each request to or from it that hasn't been handed over ends at once, and no new one is made until it's back. Otherwise only its two families can end a request, and an ended one never reopens.
- A request is for its offer's variety, which never changes. Handing over takes just the amount that was asked for off the offer, and planting adds just that to the field. No other step of a request changes either.
- Closing a season makes every offer lapse. No new request is for a lapsed offer, and only its own family can bring it back. A request that was already waiting can still be handed over, which doesn't bring it back.
- Only a coordinator changes zones, puts a field in one, corrects a variety, says who has left or closes a season. A closed season's standings and totals never change.
- Closing a season replaces every harvest with exactly the name, plan and losses of each field that counts, under its own family. No other change touches a harvest.
- A field can only lose a variety that was in its plan. The loss stays until that variety is planted there again, or the field is removed or planned for a new season, which it starts with no losses.
- A field never holds more than it has room for, counting the seed on its way. A family is never asked for more seed than it has spare.

**Particular changes.**
- Planting a family's own seed takes off the offer just what it adds to the field, and is refused if the offer has lapsed.
- Offering seed, or offering it again, makes that one offer this season's, with the number that was given, and changes no other. Changing a number, withdrawing an offer and planting a family's own seed bring no lapsed offer back.
- Clearing removes exactly the offers that the page names, if they have lapsed, haven't been offered again since and have no request waiting. It takes no free seed. That the page names the ones that it asked about is only tested.
- Closing a season saves each variety's standing at that moment, and how many are protected, at risk and not planted. It changes no offer's number, and it's refused unless some variety is planned or lost in a field that counts.
- Reporting a loss takes just the plantings that the page names out of the field's plan, and lists them as lost. It's refused unless each still has the number that the page gives, and it changes no offer or request. That the page names the ones that it showed is only tested.
- Planting from a harvest adds just the amounts that were chosen, of varieties that the family itself harvested from the chosen field. The receiving field is then planned for this season. It keeps what it had, unless that was an earlier season's plan.

**Protection.**
- The catalog lists each variety once. There and on the variety's screen, a family is told that it's protected exactly when it's in fields that count in two different zones. The other standings are right too: one zone only, zone unknown and not planted.
- A family is shown every zone, and what its failure would take: exactly its varieties that no other zone has. So no zone's failure takes a protected variety.

**Lost and forgotten varieties.**
- In the catalog and on the variety's screen, a variety that's in no field that counts is marked "Lost this season" exactly when a field that counts has lost it. Otherwise it's marked "Not replanted" exactly when it's in the harvest of a family that's still here. No other variety has a mark.
- So each variety in such a harvest is in a field that counts, or has a mark. That it stays in the catalog is checked on every change.

**Suggestions.**
- Each takes 1 to 10 seed potatoes of an unprotected variety to a zone that doesn't have it, and has none on its way. No variety gets two for one zone, or any if the seed on its way would protect it.
- None is for a field that has a loss from this season, or from an offer that has lapsed.
- Together they fit in the seed and room that are free.
- Every unprotected variety gets at least one suggestion, or a true reason: its seed is on its way, nobody has free seed, or the suggestions leave no free room in another zone, apart from in fields with a loss.
- An unanswered request for lapsed seed is never that reason. If an unprotected variety has free seed, and no other kind of open request, it gets a suggestion unless that room runs out.

Three more rules are proved only of the planner, for whatever list of varieties, seed and room it's given. That it's given all the free seed, with the varieties that are in one zone ahead of those in none, is only tested.
- It serves the varieties in the order that they're given.
- It brings each up to two zones and no more, unless its seed runs out or earlier varieties have taken every place. So one that's in no zone may get a single suggestion, which won't protect it.
- It suggests fewer than 10 only when the suggestions use up that offer or that field. Another offer or field may still have more.

**Visitors.** What a query tells a visitor depends only on the catalog, the closed seasons and their own name. So they're sent no harvest, loss or mark, and no standing or total of the open season. A variety's standing is the one that the latest closed season saved, or none if it saved none. This is proved of each query in src/privacy.stet, which today is all but the coordinators' list of people. It doesn't cover mutations, or timing.

A visitor can still guess at a family's varieties in two ways:
- **When a variety was added.** Names and descriptions are public at once, and each variety's id shows when it was added, even years later. Those that were added together are likely one family's, and someone who knows which family added one can guess that it keeps it.
- **A season that few families planned.** Its standings show what those few planted between them. If just one did, they show exactly its varieties.

## What's checked at run time

These aren't proved, but are checked on every change:
- No plan, harvest, offer, request or loss from this season names a missing variety, and no placement names a missing field or zone.
- No variety is both planned and lost in one field, so planting it again always clears its loss.
- No variety or zone is given another's name.
- Every new name has something visible in it.

## What's only tested

- That a good request is accepted, and a bad one gets a plain refusal. src/model.tests compares generated calls with a plain model.
- That following all the suggestions is never refused, and protects each variety that they bring to two zones. That's tried on the model's communities, and on one where every family acts at once.
- That only a coordinator lets a family in, renames anyone or sees the list of people, and only an admin names a coordinator.
- That disabling a family, or making it a visitor, puts it on the list of those who have left, until it's back.
- That a season does close once something is planned or lost in it.
- That planting from a harvest is refused, saying why, if a variety is there already, none is ticked or the season has closed, that a loss isn't reported into a later season, and that no question that's left open on Fields takes a planting that it didn't show.
- That a family has one offer for each variety, what's listed under "Offered before", and that a variety's screen and "Seed to get back" show only the free seed.
- That data from before harvests were kept still opens, and that offers from before they lapsed last until the next close. test/upgrade_harvests.py and test/upgrade_offers.py start on copies that the earlier builds wrote.
- That no mutation, and no query that's added later, tells a visitor who keeps a variety. Tests compare all that visitors are sent in pairs of communities that differ in their plantings, offers, handovers, harvests, losses and last season's plans, or in this season's standings, who has left and a field's zone. One of those visitors used to be a family. The compiler also checks that, outside the rules and claims, private rows are only opened through src/access.stet.
- Which field and whose seed the planner prefers. On generated seasons, it never passes over a field with room for 10, beside the earlier suggestions, for one with less. It doesn't look for the best arrangement, so when other zones have about one place for each variety, it can leave out many that would have fitted. A suggestion can also be cut short by later ones that have to share its field.
- Which names count as the same or as visible, and that a family's fields have different ones.
- The other queries, such as the marks on people's names, a variety's keepers and who harvested it, a family's fields, losses, harvest and requests, what it has still to plant or to get back, and a zone's counts of fields and survivors.
- The standings on a family's own fields, with and without each field, and those beside its harvest, with their marks. For speed they're counted another way, which generated tests compare with the proved one.
- That each query that reads the fields takes under half a second among 3,000 of them, for a family with 30 or 330, with and without harvests. test/many_fields.py times that, and slow/full_fields.sh does so with every field full.
- That a step is taken only once, through races, lost replies and crashes.
- Everything on the page, such as the questions before "Start empty", a loss, clearing offers or disabling a family, the second in which a tap is dropped, the total that's ticked in a harvest, and the season's name beside a visitor's standings. test/large_community.py also opens its longest screens at a phone's width, with 1,300 varieties in 300 fields, and then harvests, plants and loses all 1,300 in one field, checking that the total stays in sight, and clears a lapsed offer of each. test/narrow_phone.py opens each screen at 360 by 740 in Spanish, with ordinary names and the longest that are allowed, and looks for words that are cut off or broken. No real phone or on-screen keyboard has run it, and no native speaker has read the Spanish yet.

## Finding your way

| | |
|-|-|
| src/state.stet, rows.stet | What's saved |
| src/may_change.stet, agreement.stet, seed_flow.stet, carry_over.stet | The rules for every change |
| src/access.stet | Who may see what |
| src/facts.stet, privacy.stet | The words that the claims use, and the proofs about visitors. Neither runs |
| src/protection.stet, planner.stet | The two-zone rule and the suggestions, as pure functions |
| The rest of src/ | What the page calls, with its tests beside it |
| site/src/ | The screens. Each file's words are in a table at its end |
| site/catalogs/es.json | The Spanish. `stet build` lists what's missing from it |

The page uses Stet's look, data tables, dialogs, menus, toasts, combobox and icons. It leaves out extra/sortable, since the fields in a zone have no order, and ticking rows moves hundreds more easily than dragging does. It leaves out tabs and tooltips, so that nothing that's waiting for a family is hidden, on a phone least of all. The form that plants a harvest is a plain list and not a data table or a MultiSelect, since every row starts ticked and has a number to change, and none may be out of sight on another page.

## Putting it online
Stet's pages are experimental, and `stet doc KNOWN.pages` lists their known bugs.

For a hosting service, run `stet release --verify --target x86_64-linux-gnu` and then `stet deploy docker`, which adds a Dockerfile and out/backup. Ship everything in out/, and give it these settings. `stet doc DEPLOY BACKUPS` has the rest.
- HOST=0.0.0.0 serves other machines, and PORT is 8080 by default. HOSTS lists the names that people call it by, separated by commas, such as notes.example.com or a router's nas.lan or nas.fritz.box. The server refuses any other, apart from an address or a local name such as localhost.
- STET_BEHIND_PROXY=https says that a proxy in front of it handles TLS. With no proxy, as on a local network, set it to `none`. Passwords and cookies then travel unencrypted.
- DATA is the folder that it saves in, which has to be on a disk that lasts. After the first start, set DATA_THERE=1, so that it won't start empty if that disk is missing. Back it up with `out/backup --from FOLDER --to NEW_FOLDER`, and never with cp.
- ADMIN_EMAIL and ADMIN_PASSWORD add an admin. Use an address that's yours, since its mail can reset the password. If no admin can sign in, a new address adds another.
- SMTP is the mail relay's HOST:PORT, and SMTP_LOGIN is user:password@HOST if it needs a login. MAIL_FROM is the sender's address, and SITE_URL is where a mail's links lead.
