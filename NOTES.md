# Notes

## Open questions
The brief leaves these open. Each says what the app does until the owner decides otherwise.

- **Should whoever gets an invitation see everything at once?** They do, so a stranger at a mistyped address can accept it and read every commendation. An invitation also outlasts its sender, so a head who is leaving can invite a private address and get back in as a colleague. Only the People screen would show either. The alternative is to allow only the company's mail domains, or to have an admin approve each new account.
- **May colleagues change their own name and department?** They may, and nobody is told. So someone can copy a clerk's entry with a letter that only looks the same, such as a Cyrillic а or カ for 力, and be passed that clerk's points. The alternative is that only heads change entries.
- **May any head rename anyone?** Yes, and the screens keep no history of names. Points stay with the entry, so a head who swaps two people's names makes each seem to have the other's. The alternative is to leave renaming someone who has been thanked to admins.
- **May a head reword a commendation after its points have been passed on?** Yes, and nothing marks it as reworded, so the helpers' notes can end up under a different deal. The alternative is to fix its words at the first pass.
- **Is the head who posted a commendation "in its diagram"?** Yes. The diagram starts at their seal, so they can't commend themselves, and nobody can pass its points back up to them.
- **May someone pass on everything?** Yes. They stay in the diagram, holding 0.
- **Can a pass be taken back?** No, since that would take points from someone who has been thanked. The page asks before it sends one.
- **Whom may a head commend?** Anyone else in the company, since a deal's helpers are often in other departments.
- **What if someone was invited at a mistyped address, and has already been thanked?** Their points stay with that entry, since letting a head change an address would let them sign in as that person. Mark the entry as having left, and invite them again. Do that promptly, since whoever got the first invitation can accept it until then. The app takes the two entries for two people, so the new one can be passed points in a diagram that has the old one, and the old one's points can't be passed on.
- **May a head who has been made a colleague reword their old commendations?** No, since those speak with a head's authority. They can still reword the notes on their own passes.
- **May an admin post commendations?** Yes. An admin can do all that a department head can.
- **What does "reached only through others" cover?** Someone who was passed points, and was never the recipient of a commendation, in the period that's shown. It still applies if they passed everything further.

## Rules that always hold
1. The points held from a commendation add up to exactly one hundred.
2. Everyone holds what they were given, less what they passed on.
3. People pass on only whole points that they still hold, even from two screens at once.
4. Nobody is given points from a commendation whose diagram they're already in.
5. Only a department head posts a commendation, in their own name, and its recipient starts with all hundred points.
6. Nobody passes on someone else's points, and a pass is never undone. Each commendation and pass keeps the date when it was made.
7. Only the person who wrote something can reword it, and rewording moves no points. To reword or withdraw a commendation, they still have to be a head.
8. A commendation can be withdrawn only by the head who posted it, within a week, and before any points have been passed on.
9. Points go only to people in the directory who haven't left, and everyone in a diagram stays in the directory.
10. Nobody sees anything without signing in, and only heads and admins see email addresses. Thanks are mailed only to someone who has accepted their invitation, and hasn't left.
11. Two people who haven't left can't have both the same name and the same department, since that's how they're chosen.
12. No title, note or name is written with only spaces and invisible characters. Text that has anything else keeps its invisible characters, as an emoji may need them.

### Who may do what
| Person | May |
|-|-|
| A visitor | Sign in, accept an invitation, and reset a forgotten password |
| A colleague | See every commendation, note and total. Pass on their points, reword their notes, and correct their own name and department |
| A department head | Also post, reword and withdraw their own commendations. See email addresses, invite colleagues, correct anyone's name and department, and mark a colleague as having left |
| An admin | Also give roles, and mark heads and other admins as having left |

## Other rules
- Nobody joins by themselves, since commendations name customers and deals.
- Someone who has been invited can be thanked before they first sign in. Their invitation can't be deleted after that.
- Inviting an address that's already invited is refused. "Send the invitation again" changes only its link.
- Someone who has left can't sign in, and keeps their place in the diagrams and the totals.
- Names are compared without regard to case, width, spaces or invisible characters, and as the picker shows them, so "Sato · Steel" with no department is Sato in Steel.
- Unicode's direction marks are dropped from a name or a department when it's saved, since they could make it look like someone else's.
- A leaver's name is free for someone else. If it's taken, one of the two has to be renamed before the leaver is let back in.
- An admin whom the settings add is called Admin, or Admin 2 and so on if that's taken.
- Every pass has a note.
- Blank text that an earlier build saved stays until someone edits it, and blocks nothing. Only the fields that an edit changes are checked, and a name that isn't edited is left exactly as it is.
- Whoever is given points gets an email, in Japanese and English, with the commendation's title and the giver's words. If they've only been invited, it waits until they accept.
- A search looks at titles, notes, and the name and department of everyone in a diagram, with or without their spaces. It can have up to 600 characters, as a note can.
- Dates are Japan's, wherever the reader is.
- Totals are for all time, a fiscal year or half of one. A fiscal year starts on April 1 in Japan's time, and points count in the period when their commendation was posted.
