# Community Keyboard Layout

An HTTP service for a layered keyboard layout that a community edits together.
