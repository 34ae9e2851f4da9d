<style>
  body { font: 1rem/1.45 system-ui, sans-serif; color: #17242b; background: #f3f6f7; }
  body { max-width: 62rem; margin: 0 auto; padding: 1rem; }
  ul { display: grid; grid-template-columns: repeat(auto-fill, minmax(17rem, 1fr)); gap: 1rem; padding: 0; }
  li { list-style: none; padding: 1rem; background: white; overflow-wrap: anywhere; }
  li { border-top: 0.4rem solid var(--status); border-radius: 0.4rem; box-shadow: 0 1px 3px #0002; }
  .open { --status: #17753c; }
  .advisory { --status: #a85800; }
  .closed { --status: #b3201b; }
  h2 { margin: 0 0 0.25rem; font-size: 1.2rem; }
  strong { color: var(--status); }
  li p, footer { margin: 0.5rem 0 0; font-size: 0.9rem; color: #45565f; }
  #offline { padding: 0.75rem; background: #ffe9b3; border-radius: 0.4rem; }
</style>
