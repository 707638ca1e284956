p { display: block; width: 100%; margin: 0; overflow-wrap: anywhere; }
