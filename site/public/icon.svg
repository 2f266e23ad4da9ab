<svg xmlns="http://www.w3.org/2000/svg" viewBox="-31 -60 62 62">
  <path d="M-3-6-6-15M3-6 6-15" stroke="#c98c4b" stroke-width="2"/>
  <rect x="-5" y="-8" width="10" height="8" rx="2" fill="#c98c4b"/>
  <path d="M-6-14C-10-22-20-28-20-39A20 19 0 0 1 20-39C20-28 10-22 6-14Z" fill="#ef4b30"/>
  <path d="M-3.6-14C-7-24-21-52 0-58C21-52 7-24 3.6-14Z" fill="#fff3dc"/>
  <path d="M-1.2-14C-3-26-8.5-52 0-58C8.5-52 3-26 1.2-14Z" fill="#ef4b30"/>
</svg>
