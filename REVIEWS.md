# Reviews

## 2027-01-09, of f2e04ac
I found three bugs, all in choosing or finding people, and saw each in the built program with Chromium. I found no way to lose points, or to see or move someone else's.

### Bugs, worst first
In each, Mori has commended Sato, who has that commendation open with no helper listed.

1. **The form panics if it's sent with something typed under "Helpers" and nobody chosen.**
   - Input: type "Suzuki", who isn't in the directory, and press Enter. "Mori", who is already in the diagram, does the same. Or type "Ito", who can be thanked, go on to write the note without picking from the list, and press "Pass the thanks along".
   - Right answer: the form asks for a helper, as it does when the field is empty. There are 1 to 20 passes (NOTES.md, rule 17), and a mistyped name is ordinary input.
   - What it did: the page panicked with "index out of range" at site/src/pass_form.stet:108, and said only "Something went wrong." Nothing was saved, and what was typed stayed.
2. **Typing a whole name and pressing Enter lists someone else, if their names differ only in accents.**
   - Input: Ono and Ōno are both in Steel. Type "Ōno" and press Enter. Or, with Yuki Kato in Steel and Yūki Katō in Foods, type "Yuki Kato" and press Enter.
   - Right answer: Ōno, and Yuki Kato. The ticket says that typing a person's name and pressing Enter chooses that person, and NOTES.md puts "whoever has just the name that was typed" first. These are different names (大野 and 小野), and the directory takes them as different.
   - What it did: it listed Ono, and Yūki Katō. Unless Sato spots the accent in the form or the confirmation, the points go to the wrong person for good.
3. **Someone whose name has an invisible character in it isn't found by that name, and Enter may list someone else.**
   - Input: invite "辻\u{E0100}本 誠" in 経理, and "辻本 誠一" in 総務. U+E0100 only selects a form of 辻, as in a name pasted from a staff register. Type "辻本 誠" under "Helpers" and press Enter. Then thank 辻\u{E0100}本 誠, and search the first screen for "辻本". Or do both with "Ka\u{200B}neko" and "Kaneko".
   - Right answer: that person is offered first, and the search finds the card. NOTES.md says that names are compared without regard to invisible characters, and that a search looks at everyone's name.
   - What it did: it offered only 辻本 誠一, and Enter listed him. "Kaneko" offered nobody, so Enter led to bug 1. Both searches found no commendation.

### For the owner to decide
I tried each of these, and they may be as you want them.
- **Should the Totals treat a department's spellings as one, as "Helpers" does?** With Hara in "船積 書類" and Noda in "船積書類", the filter lists two departments. Choosing the second shows and downloads only Noda. NOTES.md says that they're one, but the ticket asked that only of "Helpers".
- **Should the searches on Totals and People ignore spaces, as the first screen's does?** "佐藤健" doesn't find 佐藤　健 there.
- **Should Enter choose a department for a name that can't be thanked?** With Ito already in the diagram, "Ito" and Enter lists everyone in Auditors.
- **Should an invitation end when its sender leaves?** A head invited a private address and was marked as having left. The link still worked, even after INVITE_DOMAINS was set, and that account read every commendation. README.md warns of this.
- **Is the trust in heads and admins right?** A head swapped the departments of two people called Ueda, so 40 points showed under "Ueda · Foods" and not "Ueda · Ship". An admin moved an invitation to another address, accepted it, and held its 40 points. README.md warns of both.
- **Should letters that only look alike be refused?** "Kato · Ship" was offered twice, once with a Cyrillic а. "Everyone in Ship" silently left out someone whose "Ship" had a Cyrillic і. README.md warns of this.
- **Should a reworded note on a pass be marked?** Sato changed his to "Late again.", and it kept its date with no mark, as NOTES.md says.
- **Should the log name who chose "Keep all 100"?** It has their account's id, as README.md says, though rule 19 says that only they and their head can tell.

### What else I tried, and found right
- Calls by a visitor and by a colleague without the right, points that aren't whole or from 1 to 100, one post sent three times at once, and 30 lists of passes racing for the same points.
- Killing the server with a form half filled in, and across a reminder's time. An invitation accepted after 20 days, one deleted while its person was listed, and a leaver whose name was taken.
- Removing and adding helpers 60 times, their own notes, full-width digits, an Enter that ends Japanese input, switching language, and jumping back from one commendation to another.
- The page's proved rules: "Split evenly", what a department adds, and a card's figures, on a wide screen and a phone, with the longest names and title.
- 1,000 clerks and 3,003 commendations, killed and restarted. The totals came to 300,300, and the five main queries each took under 0.1 s. A name like "=1+1" is safe in the download.
