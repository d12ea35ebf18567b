# Notes

## Open questions
None.

## Rules that must always hold
1. A picture's label gives exactly the settings that exposed it, even after a late write.
2. No exposure is longer than its frame. The order of writes that keeps it so depends on exposure and frame length having equal delays.
3. I hear about each of my requests exactly once, in the order that I made them.
4. A picture that I'm given for a request has that request's settings, and is from a later frame than the picture before it. If its frame was spoiled and I haven't canceled it, the request is retried, or once its retries are spent I'm told that it failed, and truly why. A damaged image that's ignored counts as `lost`, and one with a wrong number that can't be detected counts as the frame that it names.
5. If I pass gaps only while they're open, no gap gets more writes than fit, counting refused ones and those that spilled into it from an earlier one.
6. When nothing goes wrong, a burst takes one picture in every frame, except while the lens travels, and no frame is longer than its picture needs, or than its exposure needs if it's a preview frame. A frame that was already set up for a request that I then cancel stays as it is.
7. No gap or image with a true frame number stops the driver, unless the bus says that a write landed before the gap that it was sent for.
8. A gap or an image takes no longer to handle because requests have built up, canceled ones included.
9. No damaged image, whatever its number, makes the driver ignore a gap that it would otherwise have served. One that's ignored changes no later write, label or report.
10. With every gap served and every write punctual, each preview frame has an exposure and a gain that I set together, unless a request took that frame or the room for its gain. With no requests, a refused focus never separates them either.
11. Whatever went wrong before, the preview recovers if from frame n on every gap is served, no request is outstanding and I leave it alone. Every frame has its exposure and gain from n + 3 on if those gaps are clean, and from n + 6 on if every write is punctual or a refused focus.
12. All of these hold with the preview on. Every request still finishes, and with every gap served and every write punctual, the preview never spoils one.
13. A request is reported as `canceled` exactly when a cancel of it was answered yes, which it is just when the request hadn't finished.
14. Canceling a request never uses up another's retry, which only a fault in that one's own frame can do, or takes away a frame that another already has.
15. From the next gap on, nothing is written for a canceled request, and it holds up neither the other requests nor the preview.

## Other rules that a user would notice
- A frame that no request has booked, and that isn't a preview frame, keeps the last gain and focus, and the last exposure, cut to 3,325 lines if that was longer.
- A frame in which the lens moved is labeled with the lens's positions at its start and its end.
- A picture is good if its exposure, gain and focus are right, even if a late write left its frame longer than it had to be.
- A refused write is sent again in the same gap while there's room.
- A request whose first writes don't fit in what's left of a gap waits for the next one. One that was booked in an earlier gap can't wait, so its frame is spoiled.
- There's no limit on waiting requests. Waiting for room, or behind the 36 that are under way, doesn't use up a retry.
- A request doesn't stop a passing lens to gain the very next frame, whoever set that lens moving. If the lens is exactly at its focus as a gap opens, but on its way elsewhere, the request gets the frame after.
- A request too near the last frame, 2^56, may go unreported. It's booked for a frame that never comes.
- Canceling a request doesn't give back the frames that later ones have already lost to its retry. They're waiting, and get new ones.
- If the oldest request is waiting for a whole gap, nothing is sent in the short one, so the next preview frame goes without its gain.
- If a preview's exposure has landed and its gain hasn't, the gain is still wanted until a newer exposure lands, even if the preview has been replaced, so that the frames in between have a pair that was set together. It's dropped once a request takes over, or once the preview is stopped and its last frame has begun.
