# Reviews

## 2027-01-07, at 2add539: no bug found

I added the package to a separate project, and drove it against a sensor written afresh from the datasheet.

- The ticket's seven cases and README.md's two programs give the stated answers, and the demo runs. Canceling 30 of the longest exposures before gap 7 brings the preview back in frame 9.
- About 25,000 random runs (3.8 million frames) mixed requests, cancels, preview changes, unread reports and images up to 13 frames late, with settings at the ends of their ranges. Half had late and refused writes, skipped gaps, and damaged and lost images. Every label and picture was true, reports were in order and matched the cancels, and nothing was written for a canceled request. Without faults, no request failed or was held up by a canceled one.
- Canceling twice, a number that was never given out, and a request booked past frame 2^56 all work.
- Behind one stuck request, I submitted and canceled up to 4 million others, in three orders. The time grew about in proportion, to 1.7 s at most.

### For the owner to decide
These are gaps that README.md or NOTES.md names. I saw each happen. Settings are (exposure, gain, focus).

1. **After a fault, a cancel can turn the next request's picture into a failure.** Submit (500, 32, 0), and then (2000, 16, 0) with no retries. Let gap 1's first write land a frame late. Left alone, they get frames 3 and 4. Cancel the first before gap 2, and the second fails as `missed_write`. This is the open question in NOTES.md, but it doesn't take a late write. The second also fails only with the cancel if gap 1's writes are all refused, or if images 2 and 3 are both lost or both damaged. Its own frame is spoiled each time, so I don't count it as a bug. It is one if "never uses up another's retry" means that no request may do worse than it would have without the cancel.
2. **A cancel that comes just after a retry doesn't give later requests their frames back.** Submit 14 requests, with images 12 frames late and image 2 damaged. Cancel the first before that image, and the rest get frames 3 to 15. Cancel it just after, and they get 17 to 29, though frames 3 to 14 had their settings and arrived intact.
3. **A canceled request still moves the lens all the way.** With no preview, cancel (1000, 16, 1023) before gap 1. The lens travels through frame 4, and stays at 1,023.
4. **One intact image with a wrong, high number stops the camera without warning.** After `on_image(1_000_000)` in frame 2, a request got no write and no report in the next 1,000 gaps. The platform has to be sure of the number of any image that it calls intact.
5. **The viewfinder can flash for a frame.** Change the preview from (500, 256, 0) to (8000, 16, 0) before gap 4. Frame 6 has exposure 8000 with gain 256, which is 16 times too bright, if gap 5 is skipped or its gain is late. With no fault at all, so it does if (500, 16, 1023) is submitted before gap 5. The label is true.

The limits that the owner has already accepted behave as NOTES.md says: refusals in a backlog of gaps, the passing lens, and a request near the last frame.
