# Notes

## Open questions
- **May the fitter cancel a place that a bride has accepted?** That would be a way to displace her, so for now only she can give it up. For a bride who has vanished, the fitter can disable her account, and then release her place.
- **May a newcomer displace a bride who is only invited?** For now yes, but only if that makes the sequence longer, and only when the fitter sends the new invitations. Until then she can still accept.
- **Is an admin a fitter?** For now yes. An admin is a fitter who also gives out roles, and so sees measurements.
- **May brides see how long a gown is now?** That is the last bride's hem, which is one of her measurements. So for now they see only the length that it was listed with, and that it may have been shortened.

## Rules that always hold
A gown's *line* is the brides who have worn it, have accepted a place, or are invited to one.

1. Along a line, the hem never gets longer.
2. Weddings in a line are at least the gown's cleaning time apart.
3. Nobody has a place in a gown that is too short for her, or whose waist range leaves her out.
4. Cut cloth is never put back, even if the bride it was cut for leaves.
5. Nobody displaces a bride who has accepted. While her account is open, only she can give up or change her place.
6. Only a fitter invites. Only the bride herself accepts, and only if she is invited.
7. A bride holds one accepted place at a time.
8. Measurements are shown only to their owner and the fitters.
9. Only a bride changes her own measurements and ticks, and only a fitter changes a gown.

| Who | Sees | Does |
|-|-|-|
| A visitor | The sign-in page | Joins as a bride |
| A bride | The gowns, how many brides are sharing each, and her own details, ticks and places. Never another bride's name, date or measurements | Enters her details, ticks gowns, and accepts, declines or gives up a place |
| A fitter | Every gown, line and bride | Lists, edits and retires gowns, invites brides or sets them aside, records a cut, and adds or disables brides' accounts |
| An admin | The same | The same, and gives out roles |

## Other rules
- Measurements are whole centimeters. A length or a hem runs from the hollow of the neck down, in wedding shoes.
- A cleaning time is at least a day. With 7 days, weddings on the 1st and the 8th are far enough apart.
