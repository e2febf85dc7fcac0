# Peaks Seen From Here

A full-screen terminal program that narrows a map's summits to those visible from a viewpoint.
