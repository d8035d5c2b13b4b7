# Notes

## Open questions

None.

## Rules that must always hold

A family *leaves* when it's disabled or made a visitor. A field *counts* if its plan is for this season and its family hasn't left.

### Who may see and do what

| Who | Sees | Does |
|-|-|-|
| A visitor, signed in or not | Each variety, its standing when the latest season closed, and the totals of past seasons | Makes an account, and waits for a coordinator to let it in |
| A family | Each variety's standing as it changes, the seasons' totals, every zone, field, offer of seed and suggestion, which varieties are lost or not replanted, and who harvested each | Plans its own fields, reports its own losses, offers its own seed, asks for seed, and adds varieties |
| A coordinator | That, and everyone's email address | What a family does. Also makes zones, puts fields in them, corrects or removes varieties, lets families in, renames people and closes the season |
| An admin | The same | What a coordinator does, and names coordinators |

- Nobody may do more than the table says. So only a family itself, and not even an admin, can change its fields or offers, report its losses, hand over its seed or ask for seed for its fields.
- A visitor can't find out who keeps which variety, or where it grows. They never see a zone, since one family may farm all of it, and nothing about fields, seed, losses, harvests or who has left reaches them, except in a closed season's standings and totals.
- A quick second tap never lets in another person, or hands over other seed.

### Protection

- A variety is protected only when it's planned in fields that count in at least two different zones, however many families grow it. One seed potato in each is enough.
- No one zone's failure takes a protected variety.
- A field is in one zone at most, and that zone exists. A field with no zone protects nothing, since it may lie in the zone that fails.

### Fields and seed

- A field never holds more than it has room for, counting the room that open requests hold there.
- A family is never asked for more seed than it has spare, and has one offer for each variety at most, lapsed or not.
- A handover takes just what was asked for off the offer, and adds just that to the field.
- A suggestion puts a variety in a zone that doesn't have it yet. All the suggestions can be followed together: no seed potato, and no room, is counted twice.
- When a family leaves, each request to or from it that hasn't been handed over ends in that same change, freeing its seed and room. No other request ends without either family's step, and none reopens. The family's fields, offers, losses and harvest are kept as they are, and don't count until it's back.

### Seasons, losses and harvests

- A closed season's standings and totals never change.
- When a season closes, every offer lapses, even that of a family that's away. Until its own family offers it again, its seed can't be suggested, asked for or planted. An unanswered request for it stays open and keeps its room, but isn't on its way unless it's handed over, and so never costs its variety a suggestion where there's free seed and room.
- A loss takes only the plantings that the family was shown, and is refused whole if one of them has gone or has another number, or if the season has closed. They leave the plan and free their room, and no offer or request changes.
- A field lists a loss until that variety is planted there again in any way, the field is removed or the season closes. Meanwhile no seed is suggested for that field, though its family may plant or ask for some.
- A family's harvest is exactly the name, plan and losses of each of its fields that counted at the latest close. Nothing but the next close changes it, not even planting from it or removing the field.
- Planting from a harvest adds all that was ticked, or changes nothing.
- No variety drops out unnoticed: one harvested by a family that's still here is in a field that counts, or is marked as lost or not replanted.

## Other rules that a user would notice

### People and names

- "Let in" makes a visitor a family, and never lowers a role.
- Disabling a family, or making it a visitor, asks first, saying that its waiting requests will end. Disabling a visitor doesn't ask.
- A coordinator or an admin can rename anyone, even themselves or an admin. The new name shows everywhere, in old requests too.
- Two varieties can't have the same name, and nor can two zones, or two fields of one family. Capitals, extra spaces, invisible marks and the kind of apostrophe or space don't count.
- People's names may repeat, and People marks those that read alike, among the accounts that aren't disabled and are let in or invited as families.
- A new name has to have something visible in it. A blank one that was saved earlier may stay while the rest of its row is edited.
- Every screen fits a phone that's 360 wide, with any name that's allowed. On a variety's screen and on Seed, a word is broken only if it's too long for a line of its own, beside a variety's picture or inside its button.

### Varieties and zones

- The variety picker lists up to 50 names that contain what's typed, with an exact match first.
- A variety can be removed only if no field, loss, harvest, offer or request has it, not even a lapsed offer, a finished request or the harvest of a family that has left.
- A visitor sees "No record yet" for a variety if no season has closed, if it was added since, or if the latest season closed before standings were kept.
- Removing a zone leaves the fields that are in it by then with no zone. A field keeps its zone when its family changes its name or place.

### Offers and requests

- Asking sets aside the seed and the room. Declining or canceling frees them, but seed that was handed over doesn't go back on offer.
- An offer can't go below what's been asked for, and a field that seed is coming to can't be removed.
- A family sees its 20 latest finished requests. One that ended because a family left says who left. If a family left under an earlier release, its requests may wait until they're declined or canceled.
- "Offered before" lists a family's lapsed offers, each with its last number, which only a handover changes. "Offer again", or "Offer seed" for that variety, makes one this season's, with the number that's given. Offers that were saved before offers lapsed count as this season's until the next close.
- "Clear these" asks first, saying how many lapsed offers will go, and removes only those. It leaves any that has a request waiting, or has been offered again since, even if that has lapsed too.

### Suggestions

- Varieties that are in one zone are served first. One that's in no zone gets up to two suggestions. One whose seed is on its way to a second zone gets none, as long as the field that it's for counts.
- The seed comes from the offer that has the most free.
- Suggestions prefer a field with room for all 10, beside what the earlier suggestions put there, or else the nearest to that. Then they prefer a zone with a different main threat, then the field of the family that has the seed, then the field with the most room. A loss rules out only its own field, and not its zone.
- Where room is short, it's shared, so that more varieties get some. A later variety may cut an earlier suggestion short, even one that could have gone elsewhere.

### Closing a season, and planting again

- A season can be closed only if some variety is planned or lost in a field that counts, with or without a zone. The form says that offers will lapse, and only ever closes the season that it was opened in. Open requests carry over.
- A field's old plan stays until its family plans it again, with the same varieties, from its harvest or from empty. Until then the field can't be made too small for that plan.
- "Start empty" asks first, naming the field and how many varieties will go, unless the old plan has none. It's refused if the field has been planned again since, even for a season that has closed too.
- "Plant from our harvest" is on every field of a family that harvested something. It offers each of last season's fields that had varieties, by its name at the close. They start ticked, with last season's numbers and today's standings, leaving out those already in the receiving field this season. Seasons that closed before harvests were kept have none.
- That form keeps in sight the total that's ticked, and how many too many that is. A number that's blank or isn't valid adds nothing. If the field isn't planned yet, it warns that the old plan goes.
- It's refused if the varieties don't all fit, one has been planted there meanwhile, none is ticked, or the season has closed since it opened.

### Lost and forgotten varieties

- Reporting a loss asks first.
- For families, a variety in no field that counts is marked "Lost this season" if a field that counts has lost it, and otherwise "Not replanted" if a family that's here harvested it. Either way its standing is "Not planted".
- The first screen shows those two groups, with counts, ahead of the other unplanted varieties, and the catalog filters to each.
- Fields lists the varieties of the family's harvest that it has neither planted nor lost this season, with the "Not replanted" ones first.
- "Seed to get back" lists each variety that the family lost last season and harvested in none of its fields, whenever it's in none of its plans for this season. Each shows the free offers, or else who harvested it, or else that nobody did. The list sets nothing aside.
- From that list a family can get seed for any of its planned fields that has room, even one with no zone, or in a zone that has the variety.
