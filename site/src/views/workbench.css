.panel { padding-top: 0.4rem; }
.section { min-height: 24rem; padding-top: 1rem; }
.sections { flex-wrap: wrap; row-gap: 0; }
