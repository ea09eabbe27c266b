.devices { max-width: 40rem; overflow-wrap: anywhere; }
