/* A long touch would otherwise select a label's words, and not press it. */
.long-touch { display: contents; user-select: none }
