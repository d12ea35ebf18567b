# Notes

## Open questions
None.

## Decisions
SPEC.md invents the sensor and gives no datasheet, so sensor.stet has one. The owner has settled these.

- **`Bus` has two answers.** The sensor acknowledges each write with the number of the frame that it landed in, and a write that's refused has changed nothing. This sensor's bus never loses the acknowledgment of a write that landed. README.md says what a platform that can't tell has to do.
- **`refused` doesn't name its frame.** A late write counts against the gap of the frame that it landed in, and a refusal that no acknowledgment follows counts against the next gap that's served. That leaves two limits, which are accepted, and cost time but never a label. If an owner passes a gap that's over, even the newest, two or three refusals are enough to overfill a gap. And a write that's held up past its gap and then refused is sent again at once, outside the gap.
- **A request too near the last frame, 2^56, may go unreported.** It's booked for a frame that never comes.
- **The datasheet's delays stand.** Gain takes effect one frame late, and exposure and frame length two. The order of writes that keeps an exposure inside its frame depends on those two being equal.
- **The lens travels up to 256 steps in a frame,** whatever that frame's length, so a move takes one to four frames.
- **A gap fits three writes.**
- **"In order" covers the pictures as well as the reports.** So a retry also retakes the later requests that were under way, which costs a few frames.
- **A request doesn't stop a passing lens to gain the very next frame,** whoever set that lens moving. If the lens is exactly at its focus as a gap opens, but on its way elsewhere, the request gets the frame after.
- **A short gap that's left empty for a request doesn't get the preview's gain either.** If the oldest request is waiting for a whole gap, nothing is sent in the short one, so the next preview frame goes without its gain.
- **If a preview's exposure has landed and its gain hasn't, the gain is still wanted** until a newer exposure lands, even if the preview has been replaced, so that the frames in between have a pair that was set together. It's dropped once a request takes over, or once the preview is stopped and its last frame has begun.
- **A request pays for its own spoiled frame, whatever spoiled it,** even if an earlier request's retry would have retaken it for free had that one not been canceled. It's the fault that uses up the retry, and not the cancel, so rule 15 allows it.
- **A preview write that lands late can spoil a request,** like any late write.

## Rules that must always hold
1. A picture's label gives exactly the settings that exposed it, even after a late write.
2. No exposure is longer than its frame.
3. I hear about each of my requests exactly once, in the order that I made them.
4. A picture that I'm given for a request has that request's settings, and is from a later frame than the picture before it. If its frame was spoiled and I haven't canceled it, the request is retried, or once its retries are spent I'm told that it failed, and truly why. A damaged image that's ignored counts as `lost`, and one with a wrong number that can't be detected counts as the frame that it names.
5. If I pass gaps only while they're open, no gap gets more writes than fit, counting refused ones and those that spilled into it from an earlier one. So if a gap is over, even the newest, I wait for the next. Passing it can overfill a gap with refused writes, which costs time, and so perhaps a retry, but never a label.
6. When nothing goes wrong, a burst takes one picture in every frame, except while the lens travels, and no frame is longer than its picture needs, or than its exposure needs if it's a preview frame. A frame that was already set up for a request that I then cancel stays as it is.
7. No gap or image with a true frame number stops the driver, unless the bus says that a write landed before the gap that it was sent for.
8. A gap or an image takes no longer to handle because requests have built up, canceled ones included.
9. No damaged image, whatever its number, makes the driver ignore a gap that it would otherwise have served.
10. A damaged image that's ignored changes no later write, label or report.
11. With every gap served and every write punctual, each preview frame has an exposure and a gain that I set together, unless a request took that frame or the room for its gain.
12. Whatever went wrong before, if gaps are whole and punctual from frame n on, no request is outstanding and I leave the preview alone, every frame from n + 3 on has its exposure and gain.
13. All of these hold with the preview on. Every request still finishes, and with every gap served and every write punctual, the preview never spoils one.
14. A request is reported as `canceled` exactly when a cancel of it was answered yes, which it is just when the request hadn't finished.
15. Canceling a request never uses up another's retry, or takes away a frame that another already has.
16. From the next gap on, nothing is written for a canceled request, and it holds up neither the other requests nor the preview.
17. Whatever went wrong before, if from frame n on every gap is served, every write is punctual or a refused focus, no request is outstanding and I leave the preview alone, every frame from n + 6 on has its exposure and gain.
18. With no requests, a refused focus never separates a preview's gain from its exposure.

## Other rules that a user would notice
- A frame that no request has booked, and that isn't a preview frame, runs at the full rate. It keeps the last gain and focus, and the last exposure, cut to 3,325 lines if that was longer.
- A refused write is sent again in the same gap while there's room. After a write that lands late, nothing more is sent until the next gap.
- A refused focus takes room from the next gap like any refusal, so while the lens is stuck a change of preview can show a few frames late. That includes a change of gain alone. Until then, frames keep an earlier exposure and gain.
- A request whose first writes don't fit in what's left of a gap waits for the next one, which doesn't use up a retry. One that was booked in an earlier gap can't wait, so its frame is spoiled.
- A request that's retaken only because an earlier one was retried doesn't use up a retry. A request that fails doesn't disturb the later ones.
- A failure gives the reason for its last attempt: `missed_write`, `damaged` or `lost`.
- An image counts as lost when a later one arrives first, or when it hasn't arrived by the gap 13 frames after its own.
- A picture is good if its exposure, gain and focus are right, even if a late write left its frame longer than it had to be.
- A frame in which the lens moved is labeled with the lens's positions at its start and its end.
- A gap that's repeated, or that a late write or an intact image shows to be over, is ignored.
- At most 36 requests are under way, counting from the oldest unfinished one, and including those that have failed but not those that were canceled. Later ones wait, which doesn't use up a retry.
- There's no limit on waiting requests.
- A canceled request's report waits its turn behind those of earlier requests.
- A lens that set off for a canceled request goes all the way, unless another request or the preview sends it elsewhere.
- Canceling a request doesn't give back the frames that later ones have already lost to its retry. They're waiting, and get new ones.
- A request that's waiting for room, or behind the 36 that are under way, keeps the preview out like any other.
