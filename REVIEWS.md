# Reviews

## 2027-01-09, of 30c8ce7
Wren is the writer and Cora is the client. Each bug was seen in Chromium, against the built server.

### Bugs, worst first
**1. "don't" is taken for the name Don, so he's sent passages that aren't about him.**
- Input: the family has Don Almeida. Wren pastes `I don't know who the father was.` and saves it with the preview's tags. Cora presses "Agree and release the rest", and Don accepts his invitation.
- Right answer: no tag. NOTES.md tags a relative whose first name is there "as a word of its own", and SPEC.md shows a relative just the passages that mention them.
- What it did: the preview tagged Don, with either kind of apostrophe. He was invited and read the passage, and it stayed out of the book to wait for him. The tag does show in the preview and the margin, but every paragraph with "don't" gets one.

**2. A first name is missed after many ordinary titles, so a passage is printed without that relative being asked.**
- Input: the family has Great-aunt Edith, Grandmother Ruth and Rev. John Hale. Wren pastes the four lines `Edith drank.`, `Ruth lied.`, `John left.` and `It was a great day.`, and saves them with the preview's tags. Cora presses "Agree and release the rest".
- Right answer: the first three are tagged, as `Ines wept.` is for Aunt Ines, and the fourth isn't. NOTES.md promises that tag, and a warning for an untagged first name.
- What it did: the first three had no tag and no warning, and went straight into the book. `It was a great day.` was tagged with Edith and released to her. In the preview, Tía Carmen and J. Robert Hale were missed too.

**3. If a paste has the same paragraph twice, editing the first gives the second the wrong relative.**
- Input: Wren pastes the four lines `Rosa came.`, `It was a lie.`, `Tom came.` and `It was a lie.`. She tags piece 2 with Rosa and piece 4 with Tom, changes line 2 to `It was a big lie.`, and saves.
- Right answer: piece 4 is still Tom's. NOTES.md says that her tags "last until that piece's words are changed", and she didn't touch it.
- What it did: piece 4 lost Tom and gained Rosa with no notice, and was saved that way. So it would be shown to Rosa, and printed without asking Tom.

**4. An unsaved paste comes back at the wrong place.**
- Input: in a chapter of four passages, Wren presses "Paste text after 2.1", enters `Between.` and goes Back. She follows "Go back to the text that you pasted and haven't saved", and presses "Add 1 passage".
- Right answer: it's 2.2, the place that she chose. NOTES.md keeps an unsaved paste, and a reload does keep its place.
- What it did: the text came back, but Place had changed to "At the end" with no notice, and it was saved as 2.5. A paste of hundreds could then only be moved a passage at a time.

### For the owner to decide
Each of these was seen. The documents allow them or don't say, but they could hurt someone.
1. **A name that's also a word is tagged.** Pasting `I will never tell.` tags Will Almeida, and the press releases it to him. A name in text with no spaces is missed, as 李明 is in `李明哭了。`.
2. **The press passes over "Rosa is named here but not tagged".** Nothing beside the button mentions that warning, and the passage is printed at once.
3. **The press undoes a take-back after any rewording.** Cora agreed to a passage and took it back from Tom. Wren changed its full stop to "!", and the next press gave it to Tom again.
4. **An objection can vanish.** Rosa asked for a change, and Wren deleted the passage and typed it again untagged. One press printed it. The objection also goes if Wren untags Rosa and Cora then removes her. Rosa isn't told.
5. **An unsent request doesn't hold back the halves of its passage.** Cora typed "Cut this." and closed the tab, and Wren split the passage. Her next press printed both halves. Her draft was only listed below the button.
6. **The press can agree to what Cora hasn't read.** Moving a passage from the chapter's end to its start, while she has it open, doesn't stop the press.
7. **The client can answer as a relative with no trace of a move.** Cora changed Ann's address to one of her own before the first release, joined there and agreed. The passage was printed. The Family page has only the new address, since Ann was never invited at the old one.
8. **Unsaved writing is erased when a session runs out,** about 30 days after signing in, even with daily use. Wren typed a passage on the last day and closed the tab. After she signed in again it was gone, and the page said only that a change may not have been saved.
9. **A release within an hour of the last mail is never mailed.** Tom answered all that he had, and 50 minutes after his mail Cora released more. Three days later he had heard nothing. That's likelier now that a chapter takes one press.
10. **Nobody is told of an invitation that the mail relay refuses.** After "550 no such user", the relative counts as invited and just emailed, and can't be reminded for a day.
11. **The book makes a paragraph of every line,** so pasted text with hard line breaks prints as a run of short, indented paragraphs.

### Tried, with nothing found
- The press from a stranger, the writer and a visitor, with each passage sent twice, and six times at once. Killing the server just after it. An unsent request in another tab, and moving between chapters.
- A paste of 500 passages of about 400 characters, with 20 relatives, in Chromium. Saving it took 1.2 s, and previewing, editing, deleting, the press and a reply each took under 0.6 s.
- What a relative's open page receives while hidden passages are added, which is nothing. Back and a second tab after signing out.
- A relay that refuses or defers some addresses among good ones, and odd addresses, names and titles.
- Splitting around emoji, joining over an open editor, and two edits of one passage's tags. Printing in dark mode, and downloading with "/" in the title.
- About 300 random steps on the page as each of the writer, the client and a relative.

## 2027-01-09, a second review, of 7b9b0bb
The code is as it was for the review above, whose findings aren't repeated here. Each bug was seen in Chromium, against the built server.

### Bugs, worst first
**1. A name that's typed in the tag field is thrown away on saving, so the passage is printed without that relative being asked.**
- Input: the family has Rosa. Wren writes `My sister lied.` and types `Rosa` in "Tag the relatives that it mentions". She doesn't press Enter or click the list, and presses "Add passage", by mouse or by Tab and Enter. Cora agrees.
- Right answer: Rosa is tagged, or Wren is stopped and told that she isn't. The field still reads "Rosa" after it loses the focus, and SPEC.md's promise to relatives rests on the tags.
- What it did: it saved the passage with no tag and no message, and Cora's yes cleared it. Only the margin's "No relatives are tagged" shows it. A paste's pieces do the same. So does Edit, where a cleared passage stays in the book. Typing `Zoe`, who isn't in the family, and pressing Enter also saves the passage untagged.

**2. A paste doesn't tag a relative who was added after it was begun, even if the text is cleared and pasted again.**
- Input: Wren pastes the lines `Davi left.` and `Davi lied.`, adds Davi on the Family page, and goes Back. She empties the box, pastes those lines again followed by `Davi wept.`, and saves. Cora presses "Agree and release the rest".
- Right answer: all three are tagged. NOTES.md says that the preview "tags each piece with the relatives whom the warning finds in it", and Wren changed no tag.
- What it did: only the third was tagged, and the first two were cleared without Davi. The preview did say "This seems to mention Davi" under each, but that takes a press for every piece, of up to 500.

**3. A right-to-left passage is shown and printed out of order.**
- Input: a chapter begins with `قرأ أبي Le Monde ثم خرج.` ("My father read Le Monde and then went out."), which tags Rosa. She and Cora agree.
- Right answer: it reads from right to left as it was written. The app takes any script, and the book should have the wording that was agreed to.
- What it did: Rosa's screen and the printout both read, from the right, "and then went out", "Le Monde", "my father read". The book also cut the first letter off its word, and set it as the drop cap at the left, where the line ends. Hebrew is laid out from the left too.

### For the owner to decide
Each of these was seen. The documents allow them or don't say, but they could hurt someone.
1. **A click can agree to a passage that has just slid under the pointer.** Rosa was about to agree to `Rosa baked.` when Cora released `Rosa stole.`, which comes before it. Her click, 0.1 s after that appeared, agreed to `Rosa stole.` and cleared it. When Wren inserted a passage, Cora agreed to it and released it in the same way.
2. **A second request for a change erases the first.** Rosa sent "It was not money, it was a loan.", and then, in a blank form, "Also, spell my name Rósa." Cora was shown only the second. Nothing tells Rosa that it replaces the first.
3. **The download can have a passage that's been objected to, with no warning.** Cora left the book, saw Rosa's objection on the overview, and went Back on a link with a 3 s delay. Until the page caught up, it showed and downloaded the old book. On a connection that had silently died, that lasted about 25 s.
4. **A chapter's title escapes everyone's agreement.** "How Rosa Stole the Farm" was printed while Rosa was objecting to her only passage. She never sees it, and it gets no "named here but not tagged" warning.
5. **A move can change what a relative's yes means.** Rosa agreed to `It was Rosa.`, which followed `Who baked the bread?`. Wren moved it after `Who stole the money?`, and it stayed in the book without Rosa or Cora being asked.
6. **A client isn't told that a tag was removed.** Cora released `My brother stole it.` to Tom, and Wren untagged him before he replied. Her screen said only that she "hasn't replied to this version" and that no relatives are tagged, and one press printed it.
7. **Typing `Tom` and Enter in the tag field tags Ann,** if her relation is "Tom's wife". Her tag does show.
8. **Deleting an empty chapter strands its unsaved writing.** Wren typed a new passage and chose "Delete chapter", which doesn't ask. The text is still kept at the chapter's old address, but nothing links there.
9. **A split can leave an opening quotation mark behind.** A click inside "Leave" in `She stopped. “Leave now,” he said.` made `She stopped. “` and `Leave now,” he said.`. The preview does show that.
10. **The writer's name can't be corrected.** It's the one that she joined with, and it goes on the title page.
11. **A stranger can flood one person.** One new account started 100 memoirs with Rosa as the client. She got 100 mails within seconds, and 100 invitations with the stranger's titles, each of which has to be declined separately.

### Tried, with nothing found
- Upgrading a store that 25c72cf wrote, with its page still open, and then moving a declined invitation and splitting a passage with an old request.
- A second server on the same data, which is refused. A journal cut short in its last change, which loses that change and says so in the log.
- Killing the server under an open book, taking a passage back while offline, and nine tabs at once.
- An unsaved edit that comes back over newer words or tags, unsaved writing in two tabs or through a change of password, typing during a slow save, and a passage of 12,000 characters.
- Double clicks and Enter on the client's buttons, dragging a chapter while another is added, and editing a relative while the list changes.
- Joining with a taken or staff-invited address, capitals, or spaces around the code. Open pages when an account is disabled or a memoir is deleted. The headers that a relative is sent.
- "See what's changed" for punctuation, reordering and Japanese, and for 30 long rewordings, which loaded in 0.6 s.
