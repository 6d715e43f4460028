# Notes

## Open questions about the spec
- **Do heights matter?** The spec speaks of a floor plot, so everything stands at one height and
  screens are taller than any path. A delay for an overhead microphone is therefore too short,
  unless it's placed at its real distance from the drums.
- **Is "the worst" leak to be reduced outright, or next to the wanted instrument?** Next to the
  wanted instrument, since the engineer sets the gain again after a turn. A suggested turn has to
  help against both the worst leak and all the leaks together.
- **How late is a leak, compared with what?** Both answers are shown: the time since it was played,
  and the time since it reached that player's own nearest microphone.

## Rules that must always hold
1. A suggested delay is a whole number of samples, and is never negative.
2. With the suggested delays, every microphone on an instrument lines up with the farthest one.
3. A screen reduces only the sound whose path crosses it.
4. A suggested turn always improves the wanted instrument's level relative to the leaks.
5. Every other player is listed as a leak into a microphone, with the loudest first.
6. A saved setup comes back exactly as it was, and no save destroys work that I haven't seen.
7. Nothing stands outside the room, and no two microphones share a channel.
