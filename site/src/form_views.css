/* A long form scrolls on a short phone, and its end may be out of sight. */
:global(dialog) > p { position: sticky; bottom: 0 }
