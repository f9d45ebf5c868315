# Notes

## Open questions
SPEC.md is a short brief. These are the readings that were chosen, and the owner may want others.

- **What is the overlap a share of?** Of the field of view as an angle, and not of the picture's
  pixels. It is a minimum where frames are furthest apart, so most frames overlap by more.
- **Does "whole room" include the floor?** Yes. The plan covers the full sphere, so its rows thin
  out toward the floor too.
- **Does a panorama outlive its connection?** No. Each connection has a head of its own, so that
  developers and their test runs can share a server. An app can't reconnect to a panorama.

## Rules that must always hold
1. Neighboring frames overlap by at least the amount I asked for, and leave no hole in the room.
2. The shutter never fires before the head has settled on the planned direction.
3. A finished panorama has exactly one good frame for each planned direction and exposure, even
   after pauses and retakes.
4. Only spoiled frames are retaken, and a frame that was shaken is never called good.
5. While I have paused the head, it starts no move and no exposure.
6. The camera is never fired with a full buffer.
