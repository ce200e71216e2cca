# Miniature Derby Cabinet

Plans and shows a race for an arcade cabinet, as SPEC.md describes.
