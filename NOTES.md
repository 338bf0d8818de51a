# Notes

## Open questions
- Should a dancer's other actions remove their earlier changes of part, as a switch does? Di is told "You're now following", withdraws, and signs up to lead. That update stays, since the ticket names only a switch.
- Should a held-up email about a removal give the day that the class was moved from? While mail is down, Tess moves March 5 to March 11, and removes Ann. The move's email is dropped, since Ann isn't listed, so she only hears that she's off the list on March 11.

## Rules that always hold
Each week of a course is a class with its own list, so every rule about a class holds in it.

### Getting in
1. A class never has more dancers in it than its size.
2. Nobody is let in if that leaves the class over its imbalance limit, unless each newcomer narrows the gap.
3. Among dancers who chose the same part, nobody is in while an earlier sign-up waits. A list keeps its order, and a newcomer goes to its end.
4. A dancer who is in stays in, until they withdraw, the teacher removes them or their account is disabled. Nobody goes back on the waiting list.
5. A lead leads and a follow follows. Only a dancer who chose either can have their part changed.
6. Nobody waits if there's a way to let them in, alone or with others who are waiting.
7. The flexible dancers' parts make the class as even as it can be.
8. Nobody is signed up twice for one class.
9. Once a class has started or been canceled, nothing about it changes.

### Who may see and do what
10. A **visitor** can join and sign in, and sees no classes.
11. A **dancer** sees every class and its numbers. Only they can sign themselves up or change what they chose.
12. The names on a class's list are seen only by the dancers on that list, its teacher and admins.
13. A person's updates are seen by nobody else.
14. A **teacher** can also post classes. Only its teacher or an admin can edit or cancel a class, or remove a dancer from it.
15. Only teachers and admins see email addresses, invite dancers and withdraw those invitations. Only an **admin** gives out roles, and disables or enables an account.

### Leaving, and being told
16. Once an account is disabled, it's on no open class's list, and nobody else has lost a place or a turn by it.
17. Nobody becomes a teacher or an admin by accepting an invitation whose admin has since been disabled or demoted.
18. Nobody's place changes by someone else's action without an update for them.

### Courses
19. An action on a course happens in all the open weeks that it applies to, or in none.
20. A dancer has the same choice in every open week of a course that lists them.
21. Missing a week, or coming back to it, changes no other week, and costs nobody else a place or a turn.
22. A course keeps the weeks that it was posted with, and none is added.

### Switching part
23. A switch lets nobody in, costs nobody a place or a turn, and changes nobody's choice.
24. A switch changes the part of one other dancer at most, and changes no other week.
25. Nobody can switch for someone else.

### Not misleading a dancer
26. A dancer is never told to withdraw or leave because of a class or week where they could switch to the part that they want.
27. A cancellation never keeps a dancer from being emailed the day that their class was moved from.
28. Once a dancer has switched, none of their earlier changes of part for that class or week is left among their updates.

## Other rules that you'd notice
- A withdrawal, a removal or a lower limit can leave a class over its imbalance limit. Everyone keeps their place, the class is marked as out of balance, and it admits only dancers who narrow the gap.
- Leads, follows and flexible dancers each have a line, so a flexible dancer can get in, to follow, while an earlier lead waits.
- When a place opens, it goes to the earliest sign-up who fits, whichever part they chose. If nobody fits alone, the earliest two who fit together get in.
- A flexible dancer's part changes whenever that makes the class more even, and not only when the limit forces it. As few flexible dancers change part as possible, and the latest to sign up changes first.
- A flexible dancer who is in can switch part in an open class, with "Lead instead" or "Follow instead". They stay flexible, so later changes to the list can still change their part.
- A switch never makes a class less even, whatever its imbalance limit. They cross over alone if that doesn't widen the gap between leads and follows. Otherwise they trade with the flexible dancer who is in, has the part that they want and signed up last, who gets an update. If there's none, the switch is refused.
- The button for a switch says whether someone would trade, or is disabled and says why. It says "out of balance" if crossing would go past the imbalance limit, and otherwise "less even".
- A switch from an out-of-date button goes by the list as it is then, so it may trade where the button said that nobody would. Asking for the part that they already have changes nothing.
- A waiting dancer who changes what they chose goes to the back of the new line.
- A dancer who is in keeps their place when they change to either, or from either to the part that they're dancing. That's refused if an earlier sign-up for that part is waiting. A change to the other part is refused too. If they can switch in the class or week that refuses, they're pointed to that button. Otherwise they're told to withdraw, or in a course to leave it, and sign up again.
- A button says what it would lead to as the list stood when it was drawn. A change of choice is refused if the screen was wrong about whether they're in or would be, or about their place in either line. A sign-up from an out-of-date button goes ahead, and may wait.
- When places are free but no sign-ups would let a waiting dancer in, they're told that those places would fill before their turn.
- A class has 2 to 100 places, and up to 50 dancers can wait in each of its three lines. The button for a line that's full says so, and can't be pressed.
- A class that allows no imbalance needs an even size, since its last place could never be filled.
- A class can't be made smaller than the number who are in, or be moved into the past.
- A teacher is whoever an admin makes one. She doesn't sign up for her own class.
- A teacher can take a dancer off her class, one at a time. The dancer is told, and can sign up again at the back of the line.
- A class's register shows its date and totals.
- Dancers see each other's names only within a class that they've signed up for. Anyone can sign up, look and withdraw.
- A class's time is shown in its own time zone, which is named if it isn't the reader's. A time that the clocks skip is refused, and one that they repeat means the first.
- A dancer gets an update when someone else's action lets them in, changes their part or removes them, and when the class is moved or canceled. All but a change of part are emailed too. Their latest 50 are kept, read or not, even if one action gives them more.
- An update about a single class, and its email's subject, give its date in the words that a week of a course has. A move to another day gives both dates. An update keeps the date that the class had then, and one that an earlier release saved has none.
- A change of part replaces that dancer's earlier changes of part for the same class, read or not, and counts as new. It replaces no other kind of update, and stays new if the one that it replaced is then marked as read.
- A dancer's own switch removes their changes of part for that class or week, read or not, and gives them no new update. One that's refused, or asks for the part that they have, removes nothing. "Mark all as read" still works from a screen that shows one that has gone.
- When someone else moves or cancels a class, its teacher gets an update and an email, on the same terms as its dancers. That goes for one who has been demoted too.
- A flexible dancer's "You're in" email says that their part may change without another email.
- An email that can't be sent is tried for three days. It's dropped if it's no longer true, and "You're in" is dropped too once the class has started.
- If a class or week is canceled while an email about its move to another day is unsent, that goes as "… is canceled on March 13 (moved from March 12)", and the cancellation's own email goes too. The move's is dropped if the class is back on the day that it was moved from, or only its time or venue changed. So is one about a single class that an earlier release queued, which didn't save the day.
- Disabling an account works as a removal does, in all of its open classes at once. The disabled dancer gets the updates, but no email. Enabling the account gives no place back. One that an earlier release disabled may still be listed.
- Disabling or demoting a teacher leaves her own classes as they are, and only an admin can then manage them.
- An unaccepted invitation to be a teacher or an admin belongs to the admin who last sent it or changed its role. When that admin is disabled or demoted, it ends for good, as if it had been withdrawn. Invitations to be a dancer, those that an earlier release sent, and accepted accounts stay.
- A class stays under "Coming up" for three hours after it starts. After that, each person's latest 50 are under "Your past classes".

### In a course
- A course has 2 to 12 weeks, seven days apart, at the same time on its zone's clocks. A week is open until it starts or is canceled. Weeks are shown and numbered in order of their starts, and one can be moved past another, or to the same day.
- If any week would refuse an action, the message begins with the date of the earliest. A refusal that's about the whole course, such as who may edit it, its zone or an odd size, has no date.
- A dancer signs up for the course, which adds them to the end of every open week's list. A change of choice, leaving and being removed apply to every open week that lists them. None of those can be done for one week.
- "I can't come" takes a dancer off one open week, and whoever stands in keeps the place. "I can come after all" adds them to the end of its list, with their current choice.
- A switch of part is made on a week's page, for that week alone.
- Someone whom no open week lists has left the course, and can only sign up afresh. They're warned before they miss their last week.
- A dancer sees the names of just the weeks that list them.
- A change of choice is refused if any week is no longer as its button showed, even because it has started. Other actions pass over a week that has closed since the screen was drawn.
- A course's title, description, venue, time of day and limits are edited for all its open weeks, and only the edited fields change, even in a week that was given its own time or venue. Its form and its repeat begin from the course's usual venue and time. One week can only be given another day, time or venue, or be canceled. The zone can't be changed.
- A repeat begins seven days after the week that starts last, even one that was moved or canceled.
- One action gives a person one update for a course, which counts as one of their 50, and one email at most. Each gives the dates of the weeks, and what happened in them. A week that has moved to another day is given with both dates, though the email's subject has only the new one. The email leaves out a change of part, even one that came with other news.
- Changes of part are replaced, and stale mail is dropped, week by week. An update that loses some weeks keeps its place, and stays read if it was. An update or an email with no week left goes.
- The timetable shows a course once, at its next open week, and the weeks that remain are its open ones. With none open, it stays under "Coming up" until all its weeks are past, even canceled ones. It's then one of the 50 past classes of anyone whom a week lists, at the last week that wasn't canceled.
- A course is under "Yours" for its teacher, and for anyone whom an open week lists. Once it has no open week, it's there for anyone who is listed in a week that isn't yet past.
