# Reviews

## Independent review, 2027-01-08

**Tried.** I read the spec, the server, the page, the Spanish, the claims and the unproved guards. In scenes I tried second and late presses, two coordinators at once, families that leave, a closed season, odd names and numbers, and typing that's restored after a reload. On the built server I tried 1,300 varieties in 3,000 fields, all 1,300 in one field, very long ids, a kill and restart, and opening the earlier build's data. Nothing let one family change another's rows, lost seed or room, or panicked.

**Bugs,** worst first. All are fixed, and the commits have the causes.

| Input | The right answer | What it did |
|-|-|-|
| Two coordinators open "Close this season". One closes it, and the other presses twice | One season closes | It said to try again, and then closed the new season too, for good |
| Zones "Qocha Pampa" and the same with two spaces, with Ruki in each | The second name is refused, since the page draws them alike | Ruki was Protected. Varieties could be twinned too, also by a no-break space, an invisible mark or a grave accent for the apostrophe |
| Typing "Suyt'u" in the picker, when 50 earlier names contain it | It can be chosen | No family could plant or offer it |
| Opening an invitation, and tapping Español | The password can be set | It said that the link was used or expired |
| "Let in" arrives just after another admin made that person a coordinator | They stay one | They were demoted |
| Suggestions, when an offer is all asked for, or fields aren't planned yet | It says so | It said that nobody offers the seed, or that no field has room |

**For the owner to decide.** I saw each of these, and left it, since the spec doesn't settle it. (The owner has since decided. The fourth stays as it is, and the others are mended, as are the two under "Also seen". NOTES.md has the rules.)

1. **A visitor can read off a family's varieties by watching.** After a season closed and one family planned one field again, the public catalog showed exactly that field's four varieties. It names nobody, but anyone who knows who went first has the answer.
2. **"Start empty" erases last season's plan at one tap,** beside "Plant the same again", with no question and no way back. Removing a single planting does ask.
3. **A request from a family that has left looks like any other.** It held all 10 of the giver's Puma Maki, which then got no suggestion. The giver could still press "We handed it over", and the request then waits for that family to return.
4. **Where room is very short, the planner can miss many varieties.** With 200 varieties and exactly 200 places that would suit them, it served 150. It also split one offer of 12 into 6 and 6, while another family's 10 went unused.
5. **A season with nothing planned can be closed.** So a coordinator who opens the form just after another has closed the season can still close the new one.
6. **Two families can have one name,** so "Ask Quispe for seed" may be either. Nobody can change a name, and the first admin farms as "Admin".

**Also seen.** The query behind /fields works through every field in the community for each of the family's own. Among 3,000 fields, on a busy machine, that took 0.7 s for a family with 30, and 6 s for one with 330. A name made only of a text-direction mark is accepted, and looks blank.
