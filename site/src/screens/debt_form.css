li > div { white-space: normal; overflow-wrap: anywhere; }
