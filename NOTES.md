# Notes

## Open questions about the spec
- **Does a marked repair stop the hose?** The spec has her mark repairs and then face the storm. So
  here a mark is only chalk until the storm, and she can't use the hose to check a guess.
- **How large is a repair?** One square. She may mark as many as she likes, and the report counts
  each that covers no hole against her.
- **Is she told how many leaks there are?** She's told of the stains, and two leaks can share one.

## Rules that must always hold
1. Water only runs downhill to a surface that's joined to the one it's on, or falls straight down.
2. Water always takes time to arrive.
3. Wood that a test has wetted stays wet until it has had time to dry, whatever I do next, and
   nothing gets wet unless water reaches it.
4. My repair counts if it covers the entry square, and never otherwise.
5. The storm shows every leak, along the path that the hose's water really takes.
6. Every house can be solved: each leak has a stain that I can walk to, and the hose and my hands
   can tell me its exact square.
7. Until the storm, the screen shows only what I've seen, heard or felt.
