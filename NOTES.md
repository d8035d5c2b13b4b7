# Notes

## Open questions

None.

## Rules that must always hold

### Who may see and do what

| Who | Sees | Does |
|-|-|-|
| A visitor, signed in or not | Each variety, its standing when the latest season closed, and the totals of past seasons | Makes an account, and waits to be let in |
| A family | Each variety's standing as it changes, the seasons' totals, every zone, field, offer of seed and suggestion, which varieties are lost or not replanted, and who harvested each | Plans its own fields, reports its own losses, offers its own seed, asks for seed, and adds varieties |
| A coordinator | That, and everyone's email address | What a family does. Also makes zones, puts fields in them, corrects varieties, lets families in, renames people and closes the season |
| An admin | The same | What a coordinator does, and names coordinators |

- A visitor can't find out who keeps which variety, or where it grows.
- Until the season closes, nothing that families do with their fields, offers or requests changes what a visitor is told, and nor does a family's leaving or a field's change of zone.
- A visitor learns nothing of harvests or losses, beyond a closed season's standings and totals.
- A visitor never sees a zone. Where one family farms a whole zone, naming the zone would name the family.
- Families see who keeps which variety, since they fetch seed from each other. Anyone can make an account, so an account is a visitor's until a coordinator lets it in.
- Only a family can change its own fields, or report a loss in one. A coordinator can't, and nor can an admin.
- Only a family can offer its seed, change the offer or hand the seed over.
- Only a family can ask for seed for its own field.
- A quick second tap never lets in another person, or hands over other seed.
- Only a coordinator makes zones, says which zone a field is in, corrects or removes a variety, or closes a season.

### Protection

- A variety is protected only when it's planned in at least two different zones, however many families grow it.
- There's no least amount: one seed potato in a second zone protects a variety.
- No one zone's failure takes a protected variety.
- A field that has no zone yet protects nothing, since it may lie in the zone that fails.

### Fields and seed

- A field never holds more than it has room for, counting the seed that's on its way to it.
- A family is never asked for more seed than it has spare.
- A handover takes just what was asked for off the offer, and adds just that to the field.
- When a family is disabled or made a visitor, each request to or from it that hasn't been handed over ends in that same change, freeing its seed and room. That changes no offer's amount and no plan, and it's the only way that a request ends without either family's step.
- When a season closes, every offer lapses, even that of a family that's away. A lapsed offer isn't free seed.
- No suggestion or new request is for seed that its family hasn't offered this season, and a family can't plant its own lapsed offer.
- An unanswered request for lapsed seed never costs its variety a suggestion where there's free seed and room.
- A lapsed offer comes back only when its own family offers it again.
- A family has one offer for each variety at most, lapsed or not.
- A suggestion puts a variety in a zone that doesn't have it yet.
- All the suggestions can be followed together: no seed potato, and no room, is counted twice.
- A field is in one zone at most, and that zone exists.
- A closed season's standings and totals never change.

### Losses and harvests

A field *counts* if its plan is for this season and its family hasn't left.

- A planting that's reported lost leaves the plan and frees its room. That changes no offer and no request.
- A loss takes only the plantings that the family was shown.
- A field lists a loss until that variety is planted there again in any way, the field is removed or the season closes.
- No seed is suggested for a field while it has a loss from this season. Its family may still plant or ask for seed there.
- A family's harvest is exactly the name, plan and losses of each of its fields that counted at the latest close. Nothing but the next close changes it, not even planting from it or removing the field.
- No variety drops out unnoticed: one harvested by a family that's still here is in a field that counts, or is marked as lost or not replanted.
- Planting from a harvest adds all that was ticked, or changes nothing.

## Other rules that a user would notice

- A family is one account, with one email address.
- Room, plantings and seed are all counted in seed potatoes.
- Seed changes hands in three steps: one family asks, the other hands it over, and the first adds it to its field. It protects nothing until the last step.
- Asking sets aside the seed and the room. Declining or canceling frees them, but seed that was handed over doesn't go back on offer.
- A family that uses its own spare seed does it in one step.
- An offer can't go below what's been asked for, and a field that seed is coming to can't be removed, until those requests are answered or canceled.
- Seed lists a family's lapsed offers under "Offered before", each with its last number, however old. "Offer again", or "Offer seed" for that variety, makes one this season's, with the number that's given. Nothing else changes its number, apart from handing over what was asked for before it lapsed.
- "Clear these" asks first, saying how many will go. It removes only those, and leaves any that has been offered again since, even if that has lapsed too. It doesn't count or remove one that has a request waiting.
- Offers that were saved before offers lapsed count as this season's until the next close.
- A suggestion is for up to 10 seed potatoes. Where room is short, it's shared, so that more varieties get some.
- Suggestions prefer a field with room for all 10, beside what the earlier suggestions put there, or else the nearest to that. Then they prefer a zone with a different main threat, then the field of the family that has the seed, then the field with the most room.
- The suggestions needn't be the best arrangement. Each variety takes its preferred field in turn, so where room is very short, some can be left out that another arrangement would fit. And one can be cut short by later varieties that have to share its field, though it could have gone elsewhere.
- Varieties that are in one zone are served first. One that's in no zone gets up to two suggestions. One whose seed is already on its way to a second zone gets none, as long as that field is planned for this season.
- While an unanswered request's offer is lapsed, the suggestions don't count its seed as on its way. They do once it's offered again or handed over. The request stays open, and keeps its room, until it's answered or canceled.
- Two varieties can't have the same name, and nor can two zones, or two fields of one family. Capitals, extra spaces, invisible marks and the kind of apostrophe or space don't count.
- Under People, a coordinator or an admin can rename anyone, even themselves or an admin. The new name shows everywhere, in old requests too.
- People's names may repeat. People marks those that read alike, by the rule above, among the accounts that are let in and not disabled. Someone who's invited as a family counts as let in, even before they accept.
- A new name for a variety, zone, field, season or person has to have something visible in it. A blank one that was saved earlier still opens, and may stay while the rest of its row is edited.
- The variety picker lists up to 50 names that contain what's typed, with an exact match first.
- Every screen fits a phone that's 360 wide, with any name that's allowed. On a variety's screen and on Seed, a word is broken only if it's too long for a line of its own, beside a variety's picture or inside its button.
- A family sees its 20 latest finished requests.
- A variety can be removed only if no field, loss, harvest, offer or request has it, not even a lapsed offer, a finished request or the harvest of a family that has left.
- "Let in" makes a visitor a family, and never lowers a role.
- Removing a zone leaves its fields with no zone.
- A visitor sees "No record yet" for a variety if no season has closed, if it was added since, or if the latest season closed before standings were kept. A visitor's totals are the ones that were saved at the close, whatever has been added to the catalog or removed since.
- A season can be closed only if some variety is planned or lost in a field that counts. That field needn't have a zone.
- The form that closes a season only ever closes the one that it was opened in.
- When a season closes, each field's plan stops counting until its family plans the field again, with the same varieties, from its harvest or from empty. Open requests carry over. The form says that offers will lapse.
- "Start empty" asks first, naming the field and how many varieties will go, unless the old plan has none. It's refused if the field has been planned again since, even for a season that has closed too.
- Reporting a loss asks first. It's refused, and loses nothing, if a planting that was shown then has gone or has another number, or if the season has closed since. A variety that's added meanwhile stays.
- Seasons that closed before harvests were kept have none. A family that's away at a close has no harvest from it.
- "Plant from our harvest" is on every field of a family that harvested something. It offers each of last season's fields that had varieties, by its name at the close. They start ticked, with last season's numbers and today's standings, leaving out those already in the receiving field this season.
- That form keeps in sight the total that's ticked, and how many too many that is, if any. A number that's blank or isn't valid adds nothing.
- Planting from a harvest is refused if the varieties don't all fit beside the seed on its way, one has been planted there meanwhile, none is ticked, or the season has closed since the form opened. A field that isn't planned yet gets only these, and the form warns that its old plan goes.
- For families, a variety in no field that counts is marked "Lost this season" if a field that counts has lost it, and otherwise "Not replanted" if a family that's here harvested it. Its standing and the totals still say not planted. A mark lasts one season.
- The first screen shows those two groups, with counts, ahead of the other unplanted varieties, and the catalog filters to each. A variety's screen tells families who harvested it.
- Fields lists the varieties of the family's harvest that it has neither planted nor lost this season, with the "Not replanted" ones first.
- Seed lists each variety that the family lost last season and harvested in none of its fields, whenever it's in none of its plans for this season. Each shows the free offers, or else who harvested it, or else that nobody did. The list sets nothing aside.
- From that list a family can ask for any of its planned fields that has room, even one with no zone, with a loss, or in a zone that has the variety.
- Disabling a family, or making it a visitor, asks first, saying that its waiting requests will end. Disabling a visitor doesn't ask.
- The fields, seed, losses and harvest of a family that's disabled, or made a visitor again, are kept but don't count until it's back.
- A request that ended because a family left is among both families' finished requests, and says who left. Seed that was already handed over stays as it is, and coming back reopens nothing. A request with a family that left under an earlier release may stay until it's declined or canceled.
