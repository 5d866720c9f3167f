# Notes

## Open questions
None.

## Rules that always hold
A gown's *line* is the brides who have worn it, have accepted a place, or are invited to one.

1. Along a line, the hem never gets longer.
2. Weddings in a line are at least the gown's cleaning time apart.
3. Nobody has a place in a gown that is too short for her, or whose waist range leaves her out.
4. Cut cloth is never put back, even if the bride it was cut for leaves. Once a cut is recorded, nobody who needs more length is proposed, invited or holding a place, and no cut costs a bride her accepted place.
5. Nobody displaces a bride who has accepted. Before her wedding, she loses her place only by giving it up, or once her account has been disabled for 14 days without a break.
6. Only a fitter invites. Only the bride herself accepts, and only if she is invited. The offer of another gown is an invitation, and taking it gives up her old place.
7. A bride holds one accepted place at a time.
8. Measurements and requests are shown only to their owner and the fitters. A bride's earlier dates and hems, and how often she changed them, are never shown to another bride.
9. Only a bride changes her own measurements and ticks, and only a fitter changes a gown. A request that's approved counts as her own change.
10. An accepted place changes only to the exact date and hem that its bride asked for, and only with a fitter's agreement. Asking never leaves her with no place, or with two.
11. No approval or move costs another bride her accepted place, makes a hem longer along a line, or cuts into a cleaning time.
12. Until a fitter answers, nothing that a bride is told depends on whether her request fits, and no other bride learns of it.
13. Once a bride has removed her details, nobody is shown a date or a measurement as hers until she enters new ones.
14. Only she can remove them, and either all of them go or none do.
15. No cut costs a bride an invitation or an offer unless the fitter has confirmed her name.
16. No fitter is asked to release a place without being told if its warning is still unsent.
17. A bride who is set aside can be put back wherever that gown's screen lists her.

| Who | Sees | Does |
|-|-|-|
| A visitor | The sign-in page | Joins as a bride |
| A bride | The gowns, how many brides are sharing each, and her own details, ticks, places, turn and request. Never another bride's name, date or measurements | Enters her details, ticks gowns, accepts, declines or gives up a place, asks for a new date or hem, takes or turns down another gown, and removes her details |
| A fitter | Every gown, line, bride and request | Lists, edits and retires gowns, invites brides or sets them aside, records a cut, answers a request, releases a place, and adds or disables brides' accounts |
| An admin, who is a fitter in every rule here | The same | The same, and gives out roles |

## Other rules
- Measurements are whole centimeters. A length or a hem runs from the hollow of the neck down, in wedding shoes.
- A cleaning time is at least a day. With 7 days, weddings on the 1st and the 8th are far enough apart.
- A wedding date is from today to five years ahead, by the shop's time zone. A zone that's more than 12 hours behind UTC or 14 ahead, which no place is, counts as the nearer of those.
- Between sequences of the same length, the one that keeps more invitations wins, and then the one whose brides ticked the gown earliest on average.
- A newcomer can displace a bride who is only invited, if that makes the sequence longer, and only when the fitter sends the new invitations. Until then she can still accept.
- A bride may be invited to several gowns. Accepting one closes the rest, and takes her out of every other sequence.
- Declining or giving up a place unticks the gown. She can tick it again, but can't untick it while she has a place.
- A new date or hem, or a waist outside the gown's range, ends an invitation. If she has accepted, that change is refused, and she's told that she can ask for a new date or hem, or give up her place.
- Wherever the fitter sees a bride in a sequence or left out of one, or is about to invite her or answer her request, she's shown how many times that bride has changed her date or hem, if ever. On a gown's screen she can open the last five earlier dates and hems, newest first. If there are none, she just sees the count.
- An approval, a move to another gown, or removing her details counts as one change. A first entry, a request, a refused save, and a save that changes neither aren't counted, and nor is any change from before the count was kept. No bride is refused or ranked lower for her changes.
- An accepted place can't be given up on the wedding day. The day after, it counts as worn, the gown counts as cut to her hem, and an unanswered invitation lapses.
- The fitter can record a cut at any time, to any length that's shorter than the gown is now. It's refused, with their names, if brides who have accepted need more and their weddings aren't over. Invitations that need more are withdrawn, and offers that need more end, even those that couldn't be taken. A bride who loses an offer is mailed, with no reason, and keeps her place and her request.
- She first confirms the new length, how much comes off, who loses an invitation or an offer, and which of the gown's brides have an open request for more length than it leaves. She has to confirm again only if the gown's length changes meanwhile, or a bride who wasn't named would lose one.
- The workroom shows that a cut is due for a bride who has accepted, when nobody could go before her, her account is open, and no bride who holds the gown has an open request. A bride who has been offered the gown counts as going before her if she could take it now, and has asked for an earlier date.
- A gown's screen says who has been offered it, for what date and hem, and whether she could still take it.
- A gown's sizes and cleaning time can't be changed so as to break an invitation or an accepted place. Weddings that are already over don't limit the change, so rule 2 holds two of those to the cleaning time as it was then.
- Setting a bride aside withdraws her invitation to that gown, and leaves her out until the fitter puts her back. Each row of hers on that gown's screen says so, beside any other reason that keeps her out. A clash with a bride who is only proposed or invited doesn't count as one. Putting her back invites nobody, and sends no mail.
- A fitter or an admin can release a place from the 14th day after its bride was disabled, by the shop's date, so from 15 March if that was on 1 March. Enabling her ends the count, and disabling her again while she's disabled changes nothing. No place is released on its wedding day.
- Disabling a bride who has an accepted place mails her the gown's name and that first day, and asks her to get in touch. The workroom shows the day too. If her wedding is on or before it, both say that the place stays held.
- A bride who was disabled before the 14-day rule came in counts from when she was last disabled, though she was never warned. Enabling her and disabling her again warns her, and starts the count afresh.
- A warning that gives a release day is tried every few minutes, whatever the mail relay answers, until it's sent, she's enabled, her place is released, or her wedding is over. Any other mail is given up if the relay refuses it, or hasn't taken it after three days.
- Until her warning is sent, the workroom says so beside that day, and so does the release's confirmation. The day doesn't move, and the release isn't refused.
- Retiring a gown withdraws its invitations and keeps its accepted places. Only fitters and the brides who have ticked it still see it.
- A bride is mailed when she's invited, and when a fitter withdraws her invitation, answers her request or releases her place, even if her account is disabled. If an earlier mail to her about that gown is still waiting to be sent, the new one replaces it. An answer, or the end of an offer by a cut, counts as being about the gown that she holds.
- The hem chart shows every bride's number, first name and hem. It spreads out weddings that are too close for that, and scrolls if it has to.
- Brides aren't shown how long a gown is now, since that's usually another bride's hem. They see the length that it was listed with, and, from when it's cut or a bride accepts it, that it may have been shortened.
- A bride is told her turn, as in "Bride 2 of 3", but not who the others are or when they marry.
- A fitter may also be a bride. She keeps her ticks and places, and can invite herself and answer her own request. Her menu links to her wedding once she has entered its details. From there, "See the gowns" opens them as a bride sees them, while "Gowns" in her menu opens the workroom.
- Anyone who joins can download a gown's photo as it was uploaded, even if it says where it was taken.

### Requests
- A bride who has accepted can ask for a new date, a new hem or both, within the usual limits, but not for just what she holds, and not on her wedding day. A request reserves nothing, and changes neither her details nor her place.
- She has one request at a time, sees it beside her place, and can withdraw it. Asking again replaces it with a new one, even for the same date and hem, which goes to the end of the fitter's list.
- There's no limit on how often she asks.
- Each request mails every fitter and admin whose account isn't disabled. That mail names the gown, and not the bride. No mail about a request has a wedding date or a measurement.
- A request ends for good, with no mail, if she loses her place or is disabled, once the asked date has passed, or when her held wedding day begins.
- The workroom lists open requests, oldest first, each with what's held, what's asked, how many requests she has ever made, and whether it fits or why not.
- A request fits if she could wear her gown as asked, given the cloth that's left and the other brides who have worn or accepted it. Her turn may change, and a retired gown is no obstacle. It's judged alone, when it's answered, and with the waist that she has then.
- Answering a request that has been replaced or has ended is refused. Each of the three answers mails her.
- **Approving** one that fits changes her details and her place together, and she's still accepted. Invitations in the way are withdrawn, once the fitter has confirmed their names. She has to confirm again only if a bride who wasn't named would lose one.
- **Declining** ends the request, and gives her no reason.
- **Another gown can be offered,** whether or not the request fits, if she has ticked it, it isn't retired, she isn't set aside from it, and it has room for her as asked without disturbing anyone who has worn it, accepted it or is invited. The offer reserves nothing, and her request stays open. It ends with the request, with a later answer, or with a cut that leaves too little.
- If she takes the offer, then in one step she gives up her old place, which unticks that gown, her details change, and she has accepted the new gown. If she turns it down, or it no longer qualifies when she takes it, only the offer ends. She isn't told why, the gown stays ticked, and nobody is mailed.

### Removing her details
- Once a bride has entered her details, she can remove them from My wedding, which says what will go and asks her to confirm. What goes is whatever she has when she confirms. If she has no details by then, nothing changes, not even her ticks.
- Her date, hem and waist go, with her earlier dates and hems, her request, her ticks and her invitations. She leaves the Brides list.
- Whatever she had typed and not saved goes too, in every tab, as soon as that's shown and online, even if she has entered new details by then. Until it's reloaded, a tab that was open at the time no longer quotes any typing that's lost.
- She's refused while a gown is held for a wedding of hers that isn't over, which includes its day, and is told that she'd have to give up her place first.
- A gown that she has worn keeps that wedding's date and hem, with no name or waist, and the fitter sees them as "A past bride". So it stays as short, needs the same cleaning, and counts as many brides. That wedding is no longer hers, even if she enters the same details again.
- Nobody is mailed, and nobody is invited in her stead until the fitter does so. Mail that was already waiting for the relay is still sent.
- She keeps her account, her name and her counts of changes, requests and removals, and stays signed in, and set aside wherever she was. Her next entry is a first entry.
