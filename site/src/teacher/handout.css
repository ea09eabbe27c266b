.assigned { margin: 0; font-size: 0.9rem; overflow-wrap: anywhere; }
label { overflow-wrap: anywhere; }
