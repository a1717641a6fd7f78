.reactor > p { margin: 0; }
.description, label { overflow-wrap: anywhere; }

@media print { .is-absent { display: none; } }
