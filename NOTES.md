# Notes

## Open questions
- **Should a bride who was disabled before the 14-day rule came in get a fresh 14 days?** For now no. Her days count from when she was last disabled, and she was never mailed a warning. Enabling her and disabling her again sends one, and starts the count afresh.
- **Should a release wait until her warning has been delivered?** For now no. If the mail relay refuses it for three days it's given up, and her place can still be released on the day.

## Rules that always hold
A gown's *line* is the brides who have worn it, have accepted a place, or are invited to one.

1. Along a line, the hem never gets longer.
2. Weddings in a line are at least the gown's cleaning time apart.
3. Nobody has a place in a gown that is too short for her, or whose waist range leaves her out.
4. Cut cloth is never put back, even if the bride it was cut for leaves. Once a cut is recorded, nobody who needs more length is proposed, invited or holding a place, and no cut costs a bride her accepted place.
5. Nobody displaces a bride who has accepted. Before her wedding, she loses her place only by giving it up, or once her account has been disabled for 14 days without a break.
6. Only a fitter invites. Only the bride herself accepts, and only if she is invited.
7. A bride holds one accepted place at a time.
8. Measurements are shown only to their owner and the fitters. A bride's earlier dates and hems, and how often she changed them, are never shown to another bride.
9. Only a bride changes her own measurements and ticks, and only a fitter changes a gown.

| Who | Sees | Does |
|-|-|-|
| A visitor | The sign-in page | Joins as a bride |
| A bride | The gowns, how many brides are sharing each, and her own details, ticks, places and turn. Never another bride's name, date or measurements | Enters her details, ticks gowns, and accepts, declines or gives up a place |
| A fitter | Every gown, line and bride | Lists, edits and retires gowns, invites brides or sets them aside, records a cut, releases a place, and adds or disables brides' accounts |
| An admin, who is a fitter in every rule here | The same | The same, and gives out roles |

## Other rules
- Measurements are whole centimeters. A length or a hem runs from the hollow of the neck down, in wedding shoes.
- A cleaning time is at least a day. With 7 days, weddings on the 1st and the 8th are far enough apart.
- A wedding date is from today to five years ahead, by the shop's time zone. A zone that's more than 12 hours behind UTC or 14 ahead, which no place is, counts as the nearer of those.
- Between sequences of the same length, the one that keeps more invitations wins, and then the one whose brides ticked the gown earliest on average.
- A newcomer can displace a bride who is only invited, if that makes the sequence longer, and only when the fitter sends the new invitations. Until then she can still accept.
- A bride may be invited to several gowns. Accepting one closes the rest, and takes her out of every other sequence.
- Declining or giving up a place unticks the gown. She can tick it again, but can't untick it while she has a place.
- A new date or hem, or a waist outside the gown's range, ends an invitation. If she has accepted, that change is refused until she gives up her place.
- Wherever the fitter sees a bride in a sequence or left out of one, or is about to invite her, she's shown how many times that bride has changed her date or hem, if ever. On a gown's screen she can open the last five earlier dates and hems, newest first.
- A first entry, a refused save, and a save that changes neither aren't counted, and nor is any change from before the count was kept. No bride is refused or ranked lower for her changes.
- An accepted place can't be given up on the wedding day. The day after, it counts as worn, the gown counts as cut to her hem, and an unanswered invitation lapses.
- The fitter can record a cut at any time, to any length that's shorter than the gown is now. It's refused, with their names, if brides who have accepted need more and their weddings aren't over. Invitations that need more are withdrawn.
- She first confirms the new length, how much comes off, and who loses an invitation. She has to confirm again only if the gown's length changes meanwhile, or a bride who wasn't named would lose one.
- The workroom shows that a cut is due for a bride who has accepted, when nobody could go before her and her account is open.
- A gown's sizes and cleaning time can't be changed so as to break an invitation or an accepted place. Weddings that are already over don't limit the change, so rule 2 holds two of those to the cleaning time as it was then.
- Setting a bride aside withdraws her invitation to that gown, and leaves her out until the fitter puts her back.
- A fitter or an admin can release a place from the 14th day after its bride was disabled, by the shop's date, so from 15 March if that was on 1 March. Enabling her ends the count, and disabling her again while she's disabled changes nothing. No place is released on its wedding day.
- Disabling a bride who has an accepted place mails her the gown's name and that first day, and asks her to get in touch. The workroom shows the day too. If her wedding is on or before it, both say that the place stays held.
- Retiring a gown withdraws its invitations and keeps its accepted places. Only fitters and the brides who have ticked it still see it.
- A bride is mailed when she's invited, and when a fitter withdraws her invitation or releases her place, even if her account is disabled. If an earlier mail to her about that gown is still waiting to be sent, the new one replaces it.
- Brides aren't shown how long a gown is now, since that's usually another bride's hem. They see the length that it was listed with, and, from when it's cut or a bride accepts it, that it may have been shortened.
- A bride is told her turn, as in "Bride 2 of 3", but not who the others are or when they marry.
- A fitter may also be a bride. She keeps her ticks and places, and can invite herself. Her menu links to her wedding once she has entered its details.
- Measurements are kept for good, and a bride can't remove hers.
- Anyone who joins can download a gown's photo as it was uploaded, even if it says where it was taken.
