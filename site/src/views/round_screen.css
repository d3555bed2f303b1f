@media print { .tools { display: none; } }
