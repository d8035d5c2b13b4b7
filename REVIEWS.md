# Reviews

## Independent review, 2027-01-08

**Tried.** I read the spec, the server, the page, the Spanish, the claims and the unproved guards. In scenes I tried second and late presses, two coordinators at once, families that leave, a closed season, odd names and numbers, and typing that's restored after a reload. On the built server I tried 1,300 varieties in 3,000 fields, all 1,300 in one field, very long ids, a kill and restart, and opening the earlier build's data. Nothing let one family change another's rows, lost seed or room, or panicked.

**Bugs,** worst first. All are fixed, and the commits have the causes.

| Input | The right answer | What it did |
|-|-|-|
| Two coordinators open "Close this season". One closes it, and the other presses twice | One season closes | It said to try again, and then closed the new season too, for good |
| Zones "Qocha Pampa" and the same with two spaces, with Ruki in each | The second name is refused, since the page draws them alike | Ruki was Protected. Varieties could be twinned too, also by a no-break space, an invisible mark or a grave accent for the apostrophe |
| Typing "Suyt'u" in the picker, when 50 earlier names contain it | It can be chosen | No family could plant or offer it |
| Opening an invitation, and tapping Español | The password can be set | It said that the link was used or expired |
| "Let in" arrives just after another admin made that person a coordinator | They stay one | They were demoted |
| Suggestions, when an offer is all asked for, or fields aren't planned yet | It says so | It said that nobody offers the seed, or that no field has room |

**For the owner to decide.** I saw each of these, and left it, since the spec doesn't settle it. (The owner has since decided. The fourth stays as it is, and the others are mended, as are the two under "Also seen". NOTES.md has the rules.)

1. **A visitor can read off a family's varieties by watching.** After a season closed and one family planned one field again, the public catalog showed exactly that field's four varieties. It names nobody, but anyone who knows who went first has the answer.
2. **"Start empty" erases last season's plan at one tap,** beside "Plant the same again", with no question and no way back. Removing a single planting does ask.
3. **A request from a family that has left looks like any other.** It held all 10 of the giver's Puma Maki, which then got no suggestion. The giver could still press "We handed it over", and the request then waits for that family to return.
4. **Where room is very short, the planner can miss many varieties.** With 200 varieties and exactly 200 places that would suit them, it served 150. It also split one offer of 12 into 6 and 6, while another family's 10 went unused.
5. **A season with nothing planned can be closed.** So a coordinator who opens the form just after another has closed the season can still close the new one.
6. **Two families can have one name,** so "Ask Quispe for seed" may be either. Nobody can change a name, and the first admin farms as "Admin".

**Also seen.** The query behind /fields works through every field in the community for each of the family's own. Among 3,000 fields, on a busy machine, that took 0.7 s for a family with 30, and 6 s for one with 330. A name made only of a text-direction mark is accepted, and looks blank.

## Second independent review, 2027-01-08

**Tried.** I read the spec, the server, the page and the claims, and then drove the built server in Chromium. I tried questions and forms left open while another phone changed things, closes with requests waiting, odd names, and 15 ways of typing a harvest's number in each language. I also tried a 320 by 300 screen, eight requests at once for one offer, a kill and restart, a visitor's calls and live updates, and 4,000 varieties, 3,000 fields and 3,000 requests. Nothing let one family change another's rows, brought back a lapsed offer, counted seed or room twice, or panicked.

**Bugs,** worst first. The first is fixed, and the others are still open. The names are those of `three_offers` in src/community.tests.

1. **A loss can take a planting that wasn't shown.**
   - *Input:* Quispe presses "Report everything lost" on Pampa, which has 5 Ruki and 8 Leona, and leaves the question open. On a second phone it reports the Ruki lost, and plants 20 new Ruki there. It then agrees on the first.
   - *Right:* it's refused. NOTES.md says that a report "takes only the plantings that were shown then, and is refused if one of them has gone".
   - *It did:* with no warning, the 20 new Ruki left the plan and were listed as lost. So did 20 that Mamani handed over, and Quispe added to the 5, while the question was open.
2. **Two zones can still have what reads as one name, so a variety is wrongly Protected.**
   - *Input:* beside zone "A", add one named "A" followed by U+FFFC, the placeholder for a pasted picture. Plant Leona in a field in each.
   - *Right:* the name is refused. NOTES.md says that invisible marks don't count in a name, and the page draws the two alike.
   - *It did:* Zones showed two cards named "A", and Leona was Protected. The empty braille cell, U+2800, is accepted too, and either one gives the catalog a second "Ruki".
3. **Planting a large harvest freezes the page, and can then fail with a false reason.**
   - *Input:* harvest 1,300 varieties from one field, open "Plant from our harvest", and press "Add them to the plan". To stand in for a cheap phone, slow Chromium's processor six times.
   - *Right:* they're planted within seconds. README.md gives 1,300 in one field as a size that's tested at a phone's width.
   - *It did:* after 54 s it said "That wasn't saved, because the server can't be reached", and planted nothing. The server was up. At that speed 300 varieties took 4 s and 600 took 13 s. At full speed 1,300 took 7 s, 3,000 took 36 s, and 4,000 failed in the same way.
4. **A variety's screen says that there's no seed or no room when there is.** The first review found this on Suggestions, where it's mended.
   - *Input:* Quispe asks for all 12 of Mamani's Maki, and Mamani opens Maki's screen. Then Rosa closes the season, and Mamani opens it again before any field is planned.
   - *Right:* it says that the seed has all been asked for, and then that the fields aren't planned yet.
   - *It did:* it said "Nobody has any on offer", while Mamani's Seed showed 12 spare. After the close it said "No field in another zone has room", while Loma was empty, with room for 50.

**For the owner to decide.** I saw each of these, and the spec doesn't settle it. (The owner has since decided. The first is mended, and the others stay as they are.)

1. **An unanswered request for lapsed seed keeps its variety out of the suggestions, for any number of seasons.** Quispe asked for Mamani's Maki, and nobody answered. Three closes later a third family offered 30 fresh Maki. There was no suggestion, and Maki, still in one zone, was listed as "On the way". This bears on the open question in NOTES.md.
2. **A visitor can tell when each variety was added, however long ago.** The public catalog sends each variety's id, which begins with that time. The first screen asks each family to add its own varieties, so those added in one sitting are likely one family's. It names nobody, but whoever knows who keeps one of them can guess the rest.
3. **A field can't be made smaller than last season's plan until it's planned again.** After a close, changing Pampa to hold 10 was refused with "This field's plan already needs room for 13", though that plan no longer counts.

**Also seen.** On a phone, the notice after asking for seed covers the navigation bar. A search of the catalog for "Q´ello", with an acute accent for the apostrophe, doesn't find "Q'ello Runtu".

## Third independent review, 2027-01-08

**Tried.** I read the spec, the server, the page and the Spanish, and then drove the built server in Chromium, by touch and by mouse. I looked where the second review didn't:
- **Accounts:** inviting someone again, joining through a mail relay over plain HTTP, losing or regaining a role with screens open, Back after signing out, and restarts with another admin's address.
- **The page:** second taps on a slow connection, rows that move under a finger, the variety picker, narrow phones in Peruvian Spanish, and 30 pages open at once on 1,300 varieties.
- **The server:** the planner's preferences, 300 seasons, a second server on the same data, and a journal that's cut short or damaged, which it refuses to open.

Nothing let one family change another's rows, showed a family's screens after it had signed out, or panicked. I couldn't try the Dockerfile or out/backup, since `stet deploy docker` needs a tool that wasn't installed.

**Bugs,** worst first. All but the fifth are fixed, and the commits have the causes. The names are those of `three_offers` in src/community.tests.

1. **On a slow connection, a second tap lets in a stranger, or hands over the wrong seed.**
   - *Input:* Huaman and Stranger have joined, and are waiting. On a phone whose replies take 1 s, Rosa taps "Let in" beside Huaman. She taps the same spot again 1.2 s later, which is 0.1 s after the reply has moved Stranger's row there. Mamani does the same with "We handed it over", while Quispe is asking for 10 Maki and 20 Ruki.
   - *Right:* only the row that was tapped first is acted on. Nobody can read a new row in 0.1 s, and the page does stop such a tap when someone else's change has moved the row.
   - *It did:* with no question or notice, Stranger became a family, and could see that Mamani keeps Maki. Both requests were marked as handed over, which Mamani can't undo. Its offer of Ruki was gone, even after Quispe canceled. On a fast connection, taps half a second apart let in both too, though a quicker double tap didn't.
2. **A variety is suggested one seed potato, when there's seed and room for 10.**
   - *Input:* start afresh. Mamani grows Alqa, Bole, Huayro, Imilla, Leona and Maki in zone B. It offers 12 Maki, and 2 of each of the others. Quispe has two empty fields in zone A: Pampa holds 50, and Huerta holds 1.
   - *Right:* 10 Maki for Pampa, which has room for 40 beside the other five suggestions. NOTES.md says that suggestions "prefer a field with room for all 10" before anything else, and room isn't short here.
   - *It did:* it suggested 1 Maki for Huerta. Once Quispe had asked for that, Maki got no other suggestion, so its second zone rests on one plant.
3. **"Start empty" can erase a later season's plan than the one that it asked about.** This is rare, since it takes a close while the question is open.
   - *Input:* after a close, Quispe presses "Start empty" on Pampa, is told that 4 varieties will go, and loses its connection. On a second phone it plants the same again, and adds a fifth variety. Rosa closes that season. The first phone reconnects, and Quispe agrees.
   - *Right:* it's refused, as a loss, a planting from a harvest and a close are once their season has closed. NOTES.md says that the question gives how many varieties will go.
   - *It did:* it erased all 5, while the question still said 4. They could still be planted from the harvest.
4. **Ordinary names break two screens on a phone.**
   - *Input:* use a 360 by 740 screen, in Spanish. Rename Mamani "Familia Mamani Huillca de Pampallaqta", and have it offer 120 Qhachun Waqachi, of which Quispe asks for 10. Quispe opens that variety's screen, and Mamani opens Seed.
   - *Right:* both fit. A person's name may have 100 characters, and this one has 37.
   - *It did:* the variety's screen was 434 wide, with the navigation bar out of sight. The button that asks for seed ran off the screen, and the one in its form lost the words "Pedir semilla". On Seed, the offer's name was drawn three letters to a line, as "Qha", "chu", "n".
5. **In Spanish, People can't be searched by the roles that it shows.**
   - *Input:* with a visitor waiting, search People for "Visitante", and then for "Familia".
   - *Right:* it finds the rows that show that word, as the catalog does for "Protegida".
   - *It did:* it found nobody. The English "visitor", which isn't on the screen, found the visitor.

**For the owner to decide.** I saw each of these, and the spec doesn't settle it. (The owner has since decided that all three stay as they are.)

1. **Should a suggestion avoid the zone where that variety has just been lost?** Only the field itself is avoided. After Leona was lost in Pampa, 3 of its last 6 seed potatoes were suggested for another field in zone A, though a field in a third zone had room. The spec says that a zone's fields tend to suffer the same disease.
2. **Should a coordinator be told when a family says that a field is somewhere else?** Quispe gave Pampa a new name, and "Next to Mamani's Wayqo" as its place, as a family might when it moves its potatoes. It stayed in zone A, Ruki stayed Protected, and Zones flagged nothing.
3. **Should removing a zone be refused if its fields have changed since the question was asked?** Rosa was asked about an empty zone, another coordinator moved Wayqo into it, and Rosa's answer still removed it. The question never says how many fields or protected varieties are at stake.

**Also seen.** A family's name that ends in U+202E, an invisible mark that reverses text, is accepted. Its request for 12 then reads "Quispe.21 rof uoy sksa".
