# Reviews

## 2027-01-07, at 2add539: no bug found

I added the package to a separate project, and drove it against a sensor written afresh from the datasheet.

- The ticket's seven cases and README.md's two programs give the stated answers, and the demo runs. Canceling 30 of the longest exposures before gap 7 brings the preview back in frame 9.
- About 25,000 random runs (3.8 million frames) mixed requests, cancels, preview changes, unread reports and images up to 13 frames late, with settings at the ends of their ranges. Half had late and refused writes, skipped gaps, and damaged and lost images. Every label and picture was true, reports were in order and matched the cancels, and nothing was written for a canceled request. Without faults, no request failed or was held up by a canceled one.
- Canceling twice, a number that was never given out, and a request booked past frame 2^56 all work.
- Behind one stuck request, I submitted and canceled up to 4 million others, in three orders. The time grew about in proportion, to 1.7 s at most.

### For the owner to decide
These are gaps that README.md or NOTES.md names. I saw each happen. Settings are (exposure, gain, focus).

1. **After a fault, a cancel can turn the next request's picture into a failure.** Submit (500, 32, 0), and then (2000, 16, 0) with no retries. Let gap 1's first write land a frame late. Left alone, they get frames 3 and 4. Cancel the first before gap 2, and the second fails as `missed_write`. This is the open question in NOTES.md, but it doesn't take a late write. The second also fails only with the cancel if gap 1's writes are all refused, or if images 2 and 3 are both lost or both damaged. Its own frame is spoiled each time, so I don't count it as a bug. It is one if "never uses up another's retry" means that no request may do worse than it would have without the cancel.
2. **A cancel that comes just after a retry doesn't give later requests their frames back.** Submit 14 requests, with images 12 frames late and image 2 damaged. Cancel the first before that image, and the rest get frames 3 to 15. Cancel it just after, and they get 17 to 29, though frames 3 to 14 had their settings and arrived intact.
3. **A canceled request still moves the lens all the way.** With no preview, cancel (1000, 16, 1023) before gap 1. The lens travels through frame 4, and stays at 1,023.
4. **One intact image with a wrong, high number stops the camera without warning.** After `on_image(1_000_000)` in frame 2, a request got no write and no report in the next 1,000 gaps. The platform has to be sure of the number of any image that it calls intact.
5. **The viewfinder can flash for a frame.** Change the preview from (500, 256, 0) to (8000, 16, 0) before gap 4. Frame 6 has exposure 8000 with gain 256, which is 16 times too bright, if gap 5 is skipped or its gain is late. With no fault at all, so it does if (500, 16, 1023) is submitted before gap 5. The label is true.

The limits that the owner has already accepted behave as NOTES.md says: refusals in a backlog of gaps, the passing lens, and a request near the last frame.

## 2027-01-07, at b17cfd6: no bug found by a second review

I looked where the review above didn't, from a separate project.

- **Every small case, 38 million runs on the simulator.** I combined each burst of three requests out of four settings, each subset canceled before each of seven gaps, a preview that's off, on, replaced or stopped, and one fault in each of 11 frames. Images came before their gap, or 1 or 12 frames after it. Beside the usual faults, I tried misnumbered, repeated and swapped images, 14 skipped gaps and a write 17 frames late. Labels, pictures and reports were right, one retry was always enough, a preview's gain waited for its exposure, and the writes always came to rest. These checks did fail on a copy that I had broken.
- **The same runs with one thing changed.** Without faults, a cancel never gave another request a later frame. Canceling a later request never changed the picture of an earlier one that had no retries. Losing or damaging a canceled request's image changed nothing. Nor, in a sample, did canceling in reverse order, passing each gap twice and reading reports late.
- **As a platform would use it.** A program whose own `Bus` polls, logs, allocates and can panic passes `stet release`. A C program gets the same writes and reports through a small wrapper, whether frames start at 0 or cross 2^32 or 2^53. Three tasks submitted and canceled 3,000 requests while a fourth served the gaps, and the reports matched the cancels. A million waiting requests take about 60 MB, as README.md says.

### For the owner to decide
These follow from rules in README.md or NOTES.md, and aren't listed above. I saw each happen.

1. **A gap can be overfilled even if only the newest gap is passed.** Submit (8000, 16, 100). Let gap 0's first write hang until the middle of frame 2, where it and its two repeats are refused. Pass gap 1, which is then the newest, and gap 2 when it opens. That sends three more writes, making six in frame 2. Rule 5 in NOTES.md promises otherwise, and the accepted limit on overfilling names only a backlog of gaps. I don't count it as a bug, since the owner settled that a refusal counts against the next gap that's served. But the limit is wider than the one that's written down. If gap 1 isn't passed, gap 2 sends nothing.
2. **A lens that refuses its writes freezes the viewfinder's exposure and gain too.** Set the preview (8000, 64, 100), on a bus that refuses only focus. In 1,000 gaps the driver sent 1,500 writes, all of focus, and frame 999 still had exposure 1000 and gain 16. The labels are true, but the preview has no report to say that it's stuck.
3. **After a stall, the order in README.md's loop gives up a good picture.** Submit (500, 32, 0) with no retries, serve gaps 0 and 1, and stall until gap 15, which is under half a second. Pass that gap and then the images that have piled up, as the examples do. The request fails as `lost`, though image 2 is intact and is labeled with its settings. Pass the images first, and it gets frame 2. README.md doesn't say that the order matters.
4. **A late write of the preview's can fail a request whose own writes were punctual.** Set the preview (1000, 64, 0) before gap 0, and submit (500, 32, 0) with no retries before gap 1. Let gap 1's second write, the preview's gain, land in frame 3. The request fails as `missed_write`. With no preview that write isn't sent, and it gets frame 3.

README.md also doesn't say that a `Bus` can't wait. One that sleeps is refused by the compiler, so a platform has to poll, or block in C.
