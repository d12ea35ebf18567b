# Notes

## Open questions
SPEC.md invents the sensor and gives no datasheet, so sensor.stet has one. These parts of it matter most.

- **How does the driver learn that a write was late?** The sensor acknowledges each write with the number of the frame that it landed in, and a write that isn't acknowledged has changed nothing. On a bus that can lose the acknowledgment of a write that did land, exact labels would need a read-back.
- **How late does the frame length take effect?** Two frames, like exposure. The order of writes that keeps an exposure inside its frame depends on the two delays being equal.
- **How long does the lens take to settle?** It travels up to 256 steps in a frame, whatever that frame's length, so a move takes one to four frames.
- **How short is the gap?** It fits three writes.
- **Does "in order" cover the pictures, or only the reports?** Both. So a retry also retakes the later requests that were under way, which costs a few frames.

## Rules that must always hold
1. A picture's label gives exactly the settings that exposed it, even after a late write.
2. No exposure is longer than its frame.
3. I hear about each of my requests exactly once, in the order that I made them.
4. A picture that I'm given for a request has that request's settings. If its frame was spoiled, the request is retried or I'm told that it failed.
5. The driver never sends more writes than fit in the gap.
6. When nothing goes wrong, a burst takes one picture in every frame, except while the lens travels, and no frame is longer than its picture needs.
