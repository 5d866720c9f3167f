# Reviews

## 8 January 2027, at 3ae5e2b
I read the server and the page, and then tried:
- **Removing details,** with other tabs open, hidden or offline, after Back, during an edit conflict, with lost replies, after wearing a gown and being matched to it again, and hour by hour around a wedding's end at UTC+14 and UTC-12.
- **Rules that meet:** cuts with offers and with a second fitter's cut, an approval while she edits her request, and joining with an address that's invited or taken.
- **The built server,** with 100 gowns and 1,000 brides who tick about 15 each. Every sequence was as long as a separate search found, and the workroom's query took under 0.2 s. In 38 races of accepting against removing, exactly one won each time. Brides and visitors were refused the fitter's lists, and killing the server changed nothing in the workroom.
- **Odd names and the furthest date,** in Chromium. A name of 100 letters with no space runs off the page, which I don't count as a bug.

### Bugs, worst first
Each starts on 1 March 2027. Iris and Rose are each 155 cm, for waists of 66 to 74, with seven days' cleaning. Every waist is 70.

**1. The workroom calls for a cut that ruins the gown for a bride who has just been offered it.**
- *Input.* Ann (12 June, hem 146) has accepted Iris. Bea (17 September, 150) has accepted Rose, and has ticked Iris. She asks for 1 May and 150, and the fitter offers her Iris. Before Bea answers, a fitter opens Iris's screen.
- *Right answer.* No cut is due. NOTES.md says that one is due only "when nobody could go before her", and Bea could: if she takes the offer now, Iris has Bea and then Ann. If the fitter cuts anyway, the confirmation should name Bea, since it says who loses an invitation, and by rule 6 an offer is one.
- *What it did.* Ann's row has "Record the cut". Nothing on that screen mentions the offer, and Bea is left out, with her September date, as "She has accepted another gown." The confirmation says "That takes 9 cm off, and can't be undone. Nobody loses an invitation." After the cut nobody is mailed, and Bea's page still offers her Iris at 150 cm. When she takes it, she's refused. An offer reserves nothing, so the fitter may cut, but here the app prompts her to and tells her that it's harmless.

**2. After she removes her details, another tab shows the date and measurements that she had typed.**
- *Input.* Di has saved 10 July and 144, and has My wedding open in two tabs. In one she types 17 July, 143 and a waist of 72, and doesn't save. In the other she removes her details.
- *Right answer.* Neither tab shows a date or a measurement. Rule 13 says that nobody is shown one as hers until she enters new ones.
- *What it did.* The first tab's form empties, and a notice appears: "This page has changed, and your text may not have been saved. You had typed: “2027-07-17 143 72”". It's there ten minutes later, and follows her to the gowns. It goes when she reloads or signs out. This is a small one, since it's only her own unsaved typing, in her own session.

### For the owner to decide
README.md or NOTES.md names each of these gaps. I tried them, and they could hurt someone.
- **A bride can guess another's hem, and then drop out of sight.** Eve found Ann's hem in four tries, with the fitter inviting after each. She then removed her details. Her count is kept, but no screen shows it unless she ticks a gown again.
- **A place can be released though its bride was never warned.** With the mail relay down for four days after Ann was disabled, her warning was never sent. The workroom didn't say so, and her place was released on day 14.
- **A clock that runs ahead can't be undone.** With the server a week ahead, one save recorded a coming wedding as worn. It stayed worn once the clock was put right.
- **A photo keeps its location.** One that was written into an uploaded picture came back in a bride's download, and anyone can join.
- **One bride can flood the fitters' mail.** The same request, made 100 times, sent the admin 100 mails. Another bride's invitation still got through.
- **She can be invited by mail after removing her details.** An invitation that was waiting for the relay went out afterwards, and said "There's a place for you in Iris".
- **A worn wedding keeps its date and hem,** as "A past bride". This is the open question in NOTES.md.

### What's called proved
I planted three slips in a copy, and `stet prove` passed with all of them. Tests caught each one. README.md had called all three things proved, and now says that they're only tested.
- `Line.names` overlooks worn weddings, so her name and waist stay on one after she removes her details.
- `Requests.ended` resets her count of requests.
- `Requests.with_offer` ends her whole request when only the offer should end.
