# Reviews

## Independent review, 2027-01-08

**Tried.** I read the spec, the server, the page, the Spanish, the claims and the unproved guards. In scenes I tried second and late presses, two coordinators at once, families that leave, a closed season, odd names and numbers, and typing that's restored after a reload. On the built server I tried 1,300 varieties in 3,000 fields, all 1,300 in one field, very long ids, a kill and restart, and opening the earlier build's data. Nothing let one family change another's rows, lost seed or room, or panicked.

**Bugs,** worst first. All are fixed, and the commits have the causes.

| Input | The right answer | What it did |
|-|-|-|
| Two coordinators open "Close this season". One closes it, and the other presses twice | One season closes | It said to try again, and then closed the new season too, for good |
| Zones "Qocha Pampa" and the same with two spaces, with Ruki in each | The second name is refused, since the page draws them alike | Ruki was Protected. Varieties could be twinned too, also by a no-break space, an invisible mark or a grave accent for the apostrophe |
| Typing "Suyt'u" in the picker, when 50 earlier names contain it | It can be chosen | No family could plant or offer it |
| Opening an invitation, and tapping Español | The password can be set | It said that the link was used or expired |
| "Let in" arrives just after another admin made that person a coordinator | They stay one | They were demoted |
| Suggestions, when an offer is all asked for, or fields aren't planned yet | It says so | It said that nobody offers the seed, or that no field has room |

**For the owner to decide.** I saw each of these, and left it, since the spec doesn't settle it. (The owner has since decided. The fourth stays as it is, and the others are mended, as are the two under "Also seen". NOTES.md has the rules.)

1. **A visitor can read off a family's varieties by watching.** After a season closed and one family planned one field again, the public catalog showed exactly that field's four varieties. It names nobody, but anyone who knows who went first has the answer.
2. **"Start empty" erases last season's plan at one tap,** beside "Plant the same again", with no question and no way back. Removing a single planting does ask.
3. **A request from a family that has left looks like any other.** It held all 10 of the giver's Puma Maki, which then got no suggestion. The giver could still press "We handed it over", and the request then waits for that family to return.
4. **Where room is very short, the planner can miss many varieties.** With 200 varieties and exactly 200 places that would suit them, it served 150. It also split one offer of 12 into 6 and 6, while another family's 10 went unused.
5. **A season with nothing planned can be closed.** So a coordinator who opens the form just after another has closed the season can still close the new one.
6. **Two families can have one name,** so "Ask Quispe for seed" may be either. Nobody can change a name, and the first admin farms as "Admin".

**Also seen.** The query behind /fields works through every field in the community for each of the family's own. Among 3,000 fields, on a busy machine, that took 0.7 s for a family with 30, and 6 s for one with 330. A name made only of a text-direction mark is accepted, and looks blank.

## Second independent review, 2027-01-08

**Tried.** I read the spec, the server, the page and the claims, and then drove the built server in Chromium. I tried questions and forms left open while another phone changed things, closes with requests waiting, odd names, and 15 ways of typing a harvest's number in each language. I also tried a 320 by 300 screen, eight requests at once for one offer, a kill and restart, a visitor's calls and live updates, and 4,000 varieties, 3,000 fields and 3,000 requests. Nothing let one family change another's rows, brought back a lapsed offer, counted seed or room twice, or panicked.

**Bugs,** worst first. None is fixed yet. The names are those of `three_offers` in src/community.tests.

1. **A loss can take a planting that wasn't shown.**
   - *Input:* Quispe presses "Report everything lost" on Pampa, which has 5 Ruki and 8 Leona, and leaves the question open. On a second phone it reports the Ruki lost, and plants 20 new Ruki there. It then agrees on the first.
   - *Right:* it's refused. NOTES.md says that a report "takes only the plantings that were shown then, and is refused if one of them has gone".
   - *It did:* with no warning, the 20 new Ruki left the plan and were listed as lost. So did 20 that Mamani handed over, and Quispe added to the 5, while the question was open.
2. **Two zones can still have what reads as one name, so a variety is wrongly Protected.**
   - *Input:* beside zone "A", add one named "A" followed by U+FFFC, the placeholder for a pasted picture. Plant Leona in a field in each.
   - *Right:* the name is refused. NOTES.md says that invisible marks don't count in a name, and the page draws the two alike.
   - *It did:* Zones showed two cards named "A", and Leona was Protected. The empty braille cell, U+2800, is accepted too, and either one gives the catalog a second "Ruki".
3. **Planting a large harvest freezes the page, and can then fail with a false reason.**
   - *Input:* harvest 1,300 varieties from one field, open "Plant from our harvest", and press "Add them to the plan". To stand in for a cheap phone, slow Chromium's processor six times.
   - *Right:* they're planted within seconds. README.md gives 1,300 in one field as a size that's tested at a phone's width.
   - *It did:* after 54 s it said "That wasn't saved, because the server can't be reached", and planted nothing. The server was up. At that speed 300 varieties took 4 s and 600 took 13 s. At full speed 1,300 took 7 s, 3,000 took 36 s, and 4,000 failed in the same way.
4. **A variety's screen says that there's no seed or no room when there is.** The first review found this on Suggestions, where it's mended.
   - *Input:* Quispe asks for all 12 of Mamani's Maki, and Mamani opens Maki's screen. Then Rosa closes the season, and Mamani opens it again before any field is planned.
   - *Right:* it says that the seed has all been asked for, and then that the fields aren't planned yet.
   - *It did:* it said "Nobody has any on offer", while Mamani's Seed showed 12 spare. After the close it said "No field in another zone has room", while Loma was empty, with room for 50.

**For the owner to decide.** I saw each of these, and the spec doesn't settle it.

1. **An unanswered request for lapsed seed keeps its variety out of the suggestions, for any number of seasons.** Quispe asked for Mamani's Maki, and nobody answered. Three closes later a third family offered 30 fresh Maki. There was no suggestion, and Maki, still in one zone, was listed as "On the way". This bears on the open question in NOTES.md.
2. **A visitor can tell when each variety was added, however long ago.** The public catalog sends each variety's id, which begins with that time. The first screen asks each family to add its own varieties, so those added in one sitting are likely one family's. It names nobody, but whoever knows who keeps one of them can guess the rest.
3. **A field can't be made smaller than last season's plan until it's planned again.** After a close, changing Pampa to hold 10 was refused with "This field's plan already needs room for 13", though that plan no longer counts.

**Also seen.** On a phone, the notice after asking for seed covers the navigation bar. A search of the catalog for "Q´ello", with an acute accent for the apostrophe, doesn't find "Q'ello Runtu".
