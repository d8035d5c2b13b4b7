# Notes

## Open questions

- **Should "Disable" ask first, and making a family a visitor too?** Here each is one tap, and now ends that family's waiting requests for good.
- **Should a family see more than 20 finished requests?** Here it doesn't. So if over 20 of its requests end when another family leaves, it's shown only 20 of them.

## Rules that must always hold

### Who may see and do what

| Who | Sees | Does |
|-|-|-|
| A visitor, signed in or not | Each variety, its standing when the latest season closed, and the totals of past seasons | Makes an account, and waits to be let in |
| A family | Each variety's standing as it changes, the seasons' totals, and every zone, field, offer of seed and suggestion | Plans its own fields, offers its own seed, asks for seed, and adds varieties |
| A coordinator | That, and everyone's email address | What a family does. Also makes zones, puts fields in them, corrects varieties, lets families in, renames people and closes the season |
| An admin | The same | What a coordinator does, and names coordinators |

- A visitor can't find out who keeps which variety, or where it grows.
- Until the season closes, nothing that families do with their fields, offers or requests changes what a visitor is told, and nor does a family's leaving or a field's change of zone.
- A visitor never sees a zone. Where one family farms a whole zone, naming the zone would name the family.
- Families see who keeps which variety, since they fetch seed from each other. Anyone can make an account, so an account is a visitor's until a coordinator lets it in.
- Only a family can change its own fields. A coordinator can't, and nor can an admin.
- Only a family can offer its seed, change the offer or hand the seed over.
- Only a family can ask for seed for its own field.
- Only a coordinator makes zones, says which zone a field is in, corrects or removes a variety, or closes a season.

### Protection

- A variety is protected only when it's planned in at least two different zones, however many families grow it.
- There's no least amount: one seed potato in a second zone protects a variety.
- No one zone's failure takes a protected variety.
- A field that has no zone yet protects nothing, since it may lie in the zone that fails.

### Fields and seed

- A field never holds more than it has room for, counting the seed that's on its way to it.
- A family is never asked for more seed than it has spare.
- A handover takes just what was asked for off the offer, and adds just that to the field.
- When a family is disabled or made a visitor, each request to or from it that hasn't been handed over ends in that same change, freeing its seed and room. That changes no offer's amount and no plan, and it's the only way that a request ends without either family's step.
- A suggestion puts a variety in a zone that doesn't have it yet.
- All the suggestions can be followed together: no seed potato, and no room, is counted twice.
- A field is in one zone at most, and that zone exists.
- A closed season's standings and totals never change.

## Other rules that a user would notice

- A family is one account, with one email address.
- Room, plantings and seed are all counted in seed potatoes.
- Seed changes hands in three steps: one family asks, the other hands it over, and the first adds it to its field. It protects nothing until the last step.
- Asking sets aside the seed and the room. Declining or canceling frees them, but seed that was handed over doesn't go back on offer.
- A family that uses its own spare seed does it in one step.
- An offer can't go below what's been asked for, and a field that seed is coming to can't be removed, until those requests are answered or canceled.
- A suggestion is for up to 10 seed potatoes. Where room is short, it's shared, so that more varieties get some.
- Suggestions prefer a field with room for all 10, then a zone with a different main threat, then the field of the family that has the seed, then the field with the most room.
- The suggestions needn't be the best arrangement. Each variety takes its preferred field in turn, so where room is very short, some can be left out that another arrangement would fit.
- Varieties that are in one zone are served first. One that's in no zone gets up to two suggestions. One whose seed is already on its way to a second zone gets none, as long as that field is planned for this season.
- Two varieties can't have the same name, and nor can two zones, or two fields of one family. Capitals, extra spaces, invisible marks and the kind of apostrophe or space don't count.
- Under People, a coordinator or an admin can rename anyone, even themselves or an admin. The new name shows everywhere, in old requests too.
- People's names may repeat. People marks those that read alike, by the rule above, among the accounts that are let in and not disabled. Someone who's invited as a family counts as let in, even before they accept.
- A new name for a variety, zone, field, season or person has to have something visible in it. A blank one that was saved earlier still opens, and may stay while the rest of its row is edited.
- The variety picker lists up to 50 names that contain what's typed, with an exact match first.
- A family sees its 20 latest finished requests.
- A variety can be removed only if no field, offer or request has it, not even a finished request.
- "Let in" makes a visitor a family, and never lowers a role.
- Removing a zone leaves its fields with no zone.
- A visitor sees "No record yet" for a variety if no season has closed, if it was added since, or if the latest season closed before standings were kept. A visitor's totals are the ones that were saved at the close, whatever has been added to the catalog or removed since.
- A season can be closed only if some variety is planned in a field that counts. That field needn't have a zone.
- The form that closes a season only ever closes the one that it was opened in.
- When a season closes, each field's plan stops counting until its family plans the field again, with the same varieties or from empty. Offers and open requests carry over.
- "Start empty" asks first, naming the field and how many varieties will go, unless the old plan has none.
- The fields and seed of a family that's disabled, or made a visitor again, are kept but don't count.
- A request that ended because a family left is among both families' finished requests, and says who left. Seed that was already handed over stays as it is, and coming back reopens nothing. A request with a family that left under an earlier release may stay until it's declined or canceled.
