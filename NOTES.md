# Notes

## Open questions
- SPEC.md gives the full road train three hinged trailers. This is read as three hitches, one for each trailer, with no dollies between them.
- SPEC.md says that parking is judged from the whole rig. This is read as: the truck has to be in the bay too, so each bay is as long as its rig.

## Rules that must always hold
1. Each trailer follows its hitch as a real one does. It stays coupled, and its tires never slide sideways.
2. I crash exactly when a hitch folds too far or some part of my rig touches something, and I'm shown which hitch or corner did it.
3. I've parked only when my whole rig has backed into the bay and stopped there unharmed.
4. What I see is what's judged. Nothing solid is hidden, and nothing is drawn where it isn't.
5. Every depot can be finished with its own rig, by the keys that I have.
6. A replay shows what really happened, and taking over puts me exactly where I was at that moment.
