.shot { grid-template-columns: repeat(auto-fit, minmax(15rem, 1fr)); gap: 1.4rem; }
.shot section { display: grid; gap: 0.55rem; align-content: start; }
.shot header { display: flex; align-items: center; justify-content: space-between; }

.segmented { display: flex; width: 100%; }
.segmented button { flex: 1; min-width: 0; padding-inline: 0; font-size: 0.8rem; }
