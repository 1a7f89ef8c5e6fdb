# Notes

## Open questions
None.

## Rules that always hold
1. The points held from a commendation add up to exactly one hundred, and everyone holds what they were given, less what they passed on. The points that a card shows, with those of the people it doesn't draw, come to 100 too.
2. Only a department head or an admin posts a commendation, in their own name, and its recipient starts with all hundred points.
3. People pass on only their own points, and only whole ones that they still hold, even from two screens at once. A pass is never undone or taken back.
4. Passes that are sent together are all made exactly as confirmed, in the order listed, or none is, even from two screens. There are 1 to 20 of them, and nobody is listed twice.
5. Nobody is given points from a commendation whose diagram they're already in. The head who posted it is in its diagram, so they can't commend themselves, or be passed its points.
6. Points go only to people in the directory who haven't left, and whose name and department are, when it's saved, those that the giver was shown. Everyone in a diagram stays in the directory.
7. Each commendation and pass keeps the date when it was made.
8. Only the person who wrote something can reword it, and rewording moves no points. A commendation's title and note never change after its first pass without its screen saying so.
9. A commendation can be withdrawn only by the head who posted it, within a week, and before any points have been passed on. To withdraw or reword it, they still have to be a head.
10. Only its recipient chooses "Keep all 100", and only while a commendation is *waiting*: they've passed nothing on, haven't chosen that already, and aren't marked as having left. It moves no points and can't be unchosen, and only they and the head who posted it can tell.
11. Nobody is reminded early, or about a commendation that isn't waiting.
12. Nobody joins without an invitation, or sees anything without signing in. Only heads and admins see email addresses. Thanks are mailed only to someone who has accepted their invitation, and hasn't left.
13. If INVITE_DOMAINS lists any domains, nobody is invited, invited again or given a corrected address at another.
14. An address never changes once its invitation has been accepted, and correcting one moves no points.
15. Two people who haven't left can't have both the same name and the same department, since that's how they're chosen.
16. Only an admin changes the name of someone who is in a diagram, even as its head, and a colleague changes no entry.
17. No title, note or name is written with only spaces and invisible characters.
18. Typing the whole name of someone who can be thanked, and pressing Enter under "Helpers", lists a person with just that name. Choosing a department there only fills in the form.
19. Nothing that's typed or left out in the form for passing points makes the page fail.

### Who may do what
| Person | May |
|-|-|
| A visitor | Sign in, accept an invitation, and reset a forgotten password |
| A colleague | See every commendation, note and total. Pass on their points, reword the notes on their passes, and choose to keep all of a commendation that they received |
| A department head | Also commend anyone else in any department, reword and withdraw their own commendations, and see which of those are waiting. See email addresses, invite colleagues, correct anyone's department, rename anyone who is in no diagram, and mark a colleague as having left |
| An admin | All that a head may. Also give roles, rename anyone, correct the address of someone who hasn't accepted and hasn't left, and mark heads and other admins as having left |

## Other rules

### Names and text
- Names and departments are compared without regard to case, width, spaces or invisible characters, but accents count. Two people are compared as the lists show them, so "Sato · Steel" with no department is Sato in Steel. Both lists of people and all three searches find a name or a department with or without its spaces and invisible characters, whichever of those were saved or typed.
- Invisible characters are saved as they were typed, since an emoji may need them. Only Unicode's direction marks are dropped, from a name or a department, since they could make it look like someone else's.
- Only the fields that an edit changes are checked, and a name that isn't edited is left exactly as it is. So blank text that an earlier build saved stays until it's edited, and blocks nothing. Its direction marks stay in a name until that's retyped, and in a department until its entry is corrected. Namesakes that it let in stay until one is renamed.

### People and invitations
- Someone who has been invited can be thanked before they first sign in. Their invitation can't be deleted after that.
- An address that's already invited is refused, both in an invitation and as a correction, even if it's the entry's own. "Send the invitation again" changes only the link.
- A corrected address is checked as a new invitation's is. The entry keeps its name, role, points and waiting mail. Every link that went to the old address stops working, and an invitation goes to the new one.
- INVITE_DOMAINS doesn't stop "Forgot your password?" for someone who was invited before it was set. Their new link expires when the first would have. To shut them out sooner, delete the invitation, correct its address or mark them as having left.
- Someone who has left can't sign in, and keeps their place in the diagrams and the totals. Their name is free for someone else. If it's taken, one of the two has to be renamed before the leaver is let back in.
- An admin whom the settings add is called Admin, or Admin 2 and so on if that's taken.
- Settings tells a colleague whom to ask for a change to their name or department.

### Choosing people
- Under "Helpers" and in "Commend someone", whoever has just the name that was typed comes first, and so does someone whose name and department were both typed. Names that differ from it only in accents are next. Each list offers at most 50 people.
- "Helpers" then has others whose name matches, then the departments, and then the rest of the people. A department whose whole name was typed goes before other departments. Enter chooses the first entry. If the name is a listed helper's, and only other names or departments are on offer, that entry says they're already listed, and adds nobody.
- Once what's typed matches a department, "Helpers" offers "Everyone in" it, with how many people that would add, unless that's nobody. That counts those who are only invited, but nobody who has left, is in the diagram or is already listed. A department is spelled as its first person by name has it, and a blank one is no department. Choosing one lists its people by name, with no points, after the helpers already listed, who keep their place, points and note. They're then ordinary helpers, and the list doesn't follow later moves into or out of the department. If it would make more than 20 helpers, nobody is added, and the form says why.
- Both forms show a chosen person's current name and department, and the choice never moves to whoever takes their name. A confirmation keeps the words that it opened with. If any character of either differs at the moment of saving, nothing is saved or mailed. The form then says what each person who changed was and is, and keeps what was typed.

### Passing points on
- Every pass has a note. A helper whose own note is blank gets the shared one, and if that's blank too, all the passes are refused. Afterwards each pass has its own mail, and is reworded by itself.
- Any other refusal of passes names the first helper at fault, or says what the giver now holds, and the form keeps what was typed. A helper whose invitation has just been deleted has no name left, so that refusal is shown at their row.
- If the form is sent with text under "Helpers" and nobody listed, it asks there for someone from the list, and keeps what was typed. Once someone is listed, such text is ignored.
- "Split evenly" is offered for two or more helpers. It gives each the same whole number, and the remainder stays with the giver. It fills in nothing if the amount is more than they hold, or less than one each.
- The diagram previews each helper who has a figure, so long as the giver holds that many in all.
- Someone may pass on everything. They stay in the diagram, holding 0.
- A commendation whose title or note was changed after its first pass says "Reworded" on its own screen, with the date of the latest such change, even if that put the old words back. Rewording before any pass, saving the same words and rewording a pass's note mark nothing, and nor does a rewording by a build from before this rule.

### Waiting, and mail
- "Keep all 100" stops neither a later pass nor a withdrawal.
- The first screen lists the reader's own waiting commendations, and for a head or an admin the waiting ones that they posted. Each list has the oldest first, five to a page, and isn't shown if it's empty. Once a commendation's head has left, or has been made a colleague, it's on no head's list, since another head could then tell when "Keep all 100" was chosen. Its recipient still has it listed, and is still reminded.
- If a commendation is waiting 168 hours after it was posted, its recipient gets one reminder within the hour, in Japanese and English, with its current title and a link. If the server is down then, it goes once it's back. For a recipient who was only invited, the hours start when they accept.
- No reminder is ever sent for a commendation that isn't waiting at that time, even to a leaver who is let back in, or for one that was posted by a build from before reminders. One that's held up on its way out is dropped if the commendation has stopped waiting.
- Whoever is given points gets an email, in Japanese and English, with the commendation's title and the giver's words. If they've only been invited, it waits until they accept.

### The first screen, and the Totals
- A card draws the recipient and the first five helpers who were thanked, by anyone. If there are more, it says how many and what they hold together, with a link to the commendation's own screen, which draws everyone.
- A search looks at titles, notes, and the name and department of everyone in a diagram. It can have up to 600 characters, as a note can.
- An "Older" page with nothing on it says that there are no older commendations, so long as a newer one exists and matches the search. Otherwise it says what the first page would.
- "Points you've kept" has the latest three entries, and each says what was given and what was kept. If there are more, it says how many and what was kept from them, with a link to "Your thanks".
- Dates are Japan's, wherever the reader is. Totals are for all time, a fiscal year or half of one. A fiscal year starts on April 1, and points count in the period when their commendation was posted.
- "Reached only through others" covers someone who was passed points, and was never the recipient of a commendation, in the period that's shown. It still applies if they passed everything further.
- The Totals download has the rows that match the table's search and filters, from every page, in the table's order.
