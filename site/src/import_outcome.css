@media (width > 48rem) { .import-counts { display: grid; grid-template-columns: repeat(auto-fit, minmax(7.5rem, 1fr)) } }
