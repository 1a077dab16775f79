/* A long touch would otherwise select a label's words, and not press it. */
.pressable { display: contents; user-select: none }
