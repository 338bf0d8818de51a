# Notes

There are no open questions. Each week of a course is a class with its own list, so a rule about a class holds in each week too. A class is *open* until it starts or is canceled.

## Rules that always hold

### Getting in
1. A class never has more dancers in it than its size, and nobody is on its list twice.
2. Nobody is let in if that leaves the class over its imbalance limit, unless each newcomer narrows the gap.
3. Among dancers who chose the same part, nobody is in while an earlier sign-up waits. A list keeps its order. A newcomer goes to its end, and so does a waiting dancer who changes what they chose.
4. A dancer who is in stays in, until they withdraw, the teacher removes them or their account is disabled. Nobody goes back on the waiting list.
5. A lead leads and a follow follows. Only a dancer who chose either can have their part changed.
6. Nobody waits if there's a way to let them in, alone or with others who are waiting.
7. The flexible dancers' parts make the class as even as it can be, whatever its imbalance limit.
8. Once a class is no longer open, nothing about it changes.

### Who may see and do what
9. A **visitor** can join and sign in, and sees no classes.
10. A **dancer** sees every class and its numbers. Only they can sign themselves up, change what they chose or switch their part.
11. The names on a class's list are seen only by the dancers on that list, its teacher and admins.
12. A person's updates are seen by nobody else.
13. A **teacher** can also post classes. Only an admin, or its teacher while she still is one, can edit or cancel a class, or remove a dancer from it.
14. Only teachers and admins see email addresses, set someone else's name, invite dancers and withdraw those invitations. Only an **admin** gives out roles, and disables or enables an account.
15. Disabling an account takes it off every open class's list, and costs nobody else a place or a turn.
16. An unaccepted invitation to be a teacher or an admin ends for good when the admin who last sent it, or changed its role, is disabled or demoted.

### Courses
17. An action on a course happens in all the open weeks that it applies to, or in none.
18. A dancer has the same choice in every open week of a course that lists them.
19. Missing a week, or coming back to it, changes no other week, and costs nobody else a place or a turn.
20. A course keeps the weeks that it was posted with, and none is added.

### Switching part
21. A switch lets nobody in, costs nobody a place or a turn, and changes nobody's choice. It changes the part of one other dancer at most, and changes no other week.

### Being told
22. Nobody's place changes by someone else's action without an update for them.
23. A dancer is never told to give up their place where they could switch to the part that they want. A refused change to the other part points to that button, if it would work in the class or week that refuses. Only otherwise does it say to withdraw, or to leave the course, and sign up again.
24. A cancellation never keeps a dancer from being emailed the day that their class was moved from. If the move's email is still unsent, it goes as "… is canceled on March 13 (moved from March 12)", and the cancellation's own goes too.
25. Once a dancer has switched, none of their earlier changes of part for that class or week is left among their updates, read or not.

## Other rules that you'd notice

### Lists
- A class has 2 to 100 places. One that allows no imbalance needs an even size, since its last place could never be filled.
- Leads, follows and flexible dancers each have a line of up to 50, so a flexible dancer can get in, to follow, while an earlier lead waits. The button for a line that's full says so, and can't be pressed.
- When a place opens, it goes to the earliest sign-up who fits, whichever part they chose. If nobody fits alone, the earliest two who fit together get in.
- As few flexible dancers change part as will even a class out, and the latest to sign up changes first.
- A withdrawal, a removal or a lower limit can leave a class over its imbalance limit. It's then marked as out of balance.
- When places are free but no sign-ups would let a waiting dancer in, they're told that those places would fill before their turn.
- Any dancer can read a class's names by signing up, looking and withdrawing.

### Changing a choice, and switching part
- A dancer who is in keeps their place when they change to either, or from either to the part that they're dancing. That's refused if an earlier sign-up for that choice is waiting, and so is a change to the other part.
- A dancer who switches crosses over alone if that doesn't widen the gap. Otherwise they trade with the flexible dancer who is in, has the part that they want and signed up last. If there's none, the switch is refused. Later changes to the list can still change their part.
- The button for a switch says whether someone would trade, or is disabled and says why. It says "out of balance" if crossing would go past the imbalance limit, and otherwise "less even".
- A button says what it would lead to as the list stood when it was drawn. A change of choice is refused if the screen was wrong about whether they're in or would be, or about their place in either line. So is a withdrawal or a removal if the place has changed, and a sign-up if the class has been moved. Otherwise a sign-up or a switch goes by the list as it is then, so a sign-up may wait, and a switch may trade or find that they have that part already.

### Teaching
- A teacher doesn't sign up for her own class. Its register shows its date and totals.
- A class can't be made smaller than the number who are in, or be moved into the past.
- A teacher takes dancers off her class one at a time, and they can sign up again.
- Only an admin can manage the classes of a teacher who has been disabled or demoted, which go ahead.
- Disabling a dancer works as a removal does, but they get no email. Enabling the account gives no place back.
- A class's time is shown in its own time zone, which is named if it isn't the reader's. A time that the clocks skip is refused, and one that they repeat means the first.

### Courses
- Weeks are posted seven days apart, at the same time on their zone's clocks. They're shown and numbered in order of their starts, and one can be moved past another, or to the same day.
- If any week would refuse an action, the message begins with the date of the earliest. A refusal that's about the whole course, such as who may edit it, its zone or an odd size, has no date.
- A sign-up is for every open week. A change of choice, leaving and being removed are for every open week that lists the dancer. None of those can be done for one week, but a switch is made on a week's own page.
- "I can't come" takes a dancer off one open week, and whoever stands in keeps the place. "I can come after all" adds them to the end of its list, with their current choice.
- Someone whom no open week lists has left the course, and can only sign up afresh. They're warned before they miss their last week.
- A change of choice is refused if any week is no longer as its button showed, even because it has started. Other actions pass over a week that has closed since the screen was drawn.
- A course's title, description, venue, time of day and limits are edited for all its open weeks, and only the edited fields change, even in a week that was given its own time or venue. Its form and its repeat begin from the course's usual venue and time. One week can only be given another day, time or venue, or be canceled. The zone can't be changed.
- A repeat begins seven days after the week that starts last, even one that was moved or canceled.

### The timetable
- A class is under "Coming up" until three hours after it starts. It's then past, and each person's latest 50 are under "Your past classes".
- A course is shown once, at its next open week, and the weeks that remain are its open ones. It's past once all its weeks are, even canceled ones. It's then one of the 50 for anyone whom a week lists, at the last week that wasn't canceled.
- A course is under "Yours" for its teacher, and for anyone whom an open week lists. Once it has no open week, it's there for anyone who is listed in a week that isn't yet past.

### Updates and email
- A dancer gets an update when someone else's action lets them in, changes their part or removes them. A class's dancers and its teacher, even a demoted one, get one when someone else moves or cancels it.
- Each update is emailed too, but a change of part never is, even one that came with other news. A flexible dancer's "You're in" email warns of that.
- Each thing that an action does in a single class is an update of its own. All that it does in a course is one update, and one email at most, with the dates of the weeks.
- An update has the title and the date that the class had then, though one that an earlier release saved may have no date. An email has those that the class has when it's sent.
- A move to another day gives both dates. The subject of a course's email has only the new one, and counts the weeks if there are several.
- Each person's latest 50 updates are kept, read or not, even if one action gives them more.
- A change of part replaces that dancer's earlier ones for the same class or week, read or not, and counts as new. Of a dancer's own actions, only a switch that changes their part removes them, so "You're now following" stays after they withdraw and sign up to lead.
- An update that loses some of its weeks keeps its place, and stays read if it was. One with no week left goes.
- "Mark all as read" marks what the screen showed, even if the newest of those has gone. An update that has come since stays new.
- An email that can't be sent is tried for three days. Whatever is no longer true is dropped, week by week, and so is "You're in" once the class has started.
- An unsent email about a move is dropped if its reader is taken off the list, so the email about their removal gives only the new day. It's dropped on a cancellation too, if only the time or venue changed, the class is back on the day that it left, or an earlier release queued it without that day.
