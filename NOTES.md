# Notes

## Open questions
- The spec gives the beetle three changes, but a list of one, two or three errands has too few
  lines for that. We don't invent errands, so such a list gets one change fewer than it has lines.

## Rules that must always hold
1. Every errand is one tumbleweed, and the same words and options always draw the same map.
2. No weed floats. Each rests on the ground, the house or a weed that blew in before it, and the
   first leans on the door.
3. There's an interchange wherever two weeds touch, and nowhere else.
4. I can trace the beetle's journey with a finger, from Doormat to Open Air, and it only changes
   lines at interchanges.
5. Station names never overlap, and no two stations have the same name.
6. Twigs only run level, upright or at 45 degrees, and never go through the house or the ground.
