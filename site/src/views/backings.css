@container (width < 21rem) { .word { display: none; } }
