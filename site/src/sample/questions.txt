# Networking (35%)

Which port does HTTPS use by default?
A) 22
B) 80
*C) 443
D) 8080
Why: Port 80 is for plain HTTP, and 22 is for SSH.

A laptop can reach websites by IP address, but not by name. Which service is most likely at fault?
A) DHCP
*B) DNS
C) NTP
D) SMTP
Why: DNS turns names into addresses.

How many usable host addresses does an IPv4 /26 subnet have?
A) 30
B) 32
*C) 62
D) 64
Why: Six host bits give 64 addresses, less the network and broadcast addresses.

Which of these is a private IPv4 address?
*A) 172.20.4.9
B) 172.32.0.1
C) 192.169.1.1
D) 11.0.0.5
Why: The private ranges are 10/8, 172.16/12 and 192.168/16.

A computer has given itself the address 169.254.10.7. What does that suggest?
A) It is behind a proxy
B) Its DNS cache is stale
C) It has joined a VPN
*D) It could not reach a DHCP server
Why: 169.254/16 holds the link-local addresses that a host falls back on.

At which layer of the OSI model does a router mainly work?
A) Physical
B) Data link
*C) Network
D) Transport
Why: Routers forward packets by IP address, at layer 3.

Why do live voice calls usually travel over UDP and not TCP?
A) UDP encrypts each packet
*B) UDP does not wait for lost packets to be sent again
C) UDP keeps packets in order
D) UDP needs no IP address
Why: In a call, a late packet is as useless as a lost one.

How many bits are in an IPv6 address?
A) 32
B) 48
C) 64
*D) 128
Why: IPv4 has 32 bits, and a MAC address has 48.

Which protocol finds the MAC address that goes with an IPv4 address?
*A) ARP
B) ICMP
C) NAT
D) SNMP
Why: ARP asks the local network who has the address.

Which sequence opens a TCP connection?
A) ACK, SYN, FIN
*B) SYN, SYN-ACK, ACK
C) SYN, ACK, RST
D) SYN, FIN, ACK
Why: This is the three-way handshake.

Which tool lists the routers that a packet passes on its way to a host?
A) netstat
B) nslookup
*C) traceroute
D) ipconfig
Why: It raises the packet's time to live one hop at a time.

An office wants guests and staff on one switch, but in separate broadcast domains. What should it set up?
*A) VLANs
B) Port mirroring
C) Link aggregation
D) Power over Ethernet
Why: Each VLAN is a broadcast domain of its own.

Which ports carry encrypted traffic by default? (Choose two.)
*A) 22
B) 23
C) 80
*D) 443
Why: SSH and HTTPS are encrypted, while Telnet and HTTP are not.

# Security (30%)

Which pair counts as two-factor authentication?
A) A password and a PIN
*B) A password and a hardware key
C) A fingerprint and a face scan
D) Two different passwords
Why: The factors have to be of different kinds, such as something you know and something you have.

Ana wants to send a message that only Ben can read. Which key should she encrypt it with?
A) Her private key
B) Her public key
C) His private key
*D) His public key
Why: Only Ben's private key can then decrypt it.

Why is a salt added to a password before it is hashed?
*A) To defeat precomputed tables of hashes
B) To make the hash reversible
C) To shorten the hash
D) To speed up signing in
Why: With a salt, equal passwords have different hashes.

Which property does a denial-of-service attack mainly harm?
A) Confidentiality
B) Integrity
*C) Availability
D) Non-repudiation
Why: The data is unread and unchanged, but nobody can reach it.

What is the best defense against SQL injection?
A) Hiding error messages
*B) Parameterized queries
C) Longer passwords
D) Serving the site over HTTPS
Why: Parameters keep data from being read as SQL.

An intern is given access only to the two folders that her job needs. Which principle is this?
A) Defense in depth
B) Separation of duties
C) Security by obscurity
*D) Least privilege
Why: She has no more access than the work requires.

Which kind of malware spreads across a network with no action by a user?
*A) A worm
B) A trojan
C) A keylogger
D) Adware
Why: A worm copies itself, while a trojan has to be run.

Which of these is a symmetric cipher?
A) RSA
B) SHA-256
*C) AES
D) ECDSA
Why: RSA and ECDSA use key pairs, and SHA-256 is a hash.

What best ensures that files can be recovered after a ransomware attack?
A) Mirrored disks
*B) Tested offline backups
C) Full-disk encryption
D) A stronger firewall
Why: A mirror copies the damage at once.

Someone follows an employee through a locked door without showing a badge. What is this called?
A) Phishing
B) Spoofing
C) Skimming
*D) Tailgating
Why: It relies on the employee's politeness.

Which of these are hash functions? (Choose three.)
*A) SHA-256
B) AES
*C) MD5
D) RSA
*E) BLAKE2
Why: AES and RSA are ciphers, which a key can reverse.

# Hardware (20%)

Four 2 TB disks are set up as RAID 5. How much space is usable?
A) 2 TB
B) 4 TB
*C) 6 TB
D) 8 TB
Why: One disk's worth of space holds parity.

Which of these loses its contents when the power goes off?
*A) RAM
B) An SSD
C) ROM
D) A USB stick
Why: RAM is volatile.

A desktop forgets the time whenever it is unplugged. What should be replaced?
A) The power supply
*B) The CMOS battery
C) The processor
D) The boot drive
Why: That battery keeps the clock running.

Which RAID level has no tolerance for a failed disk?
*A) RAID 0
B) RAID 1
C) RAID 5
D) RAID 10
Why: RAID 0 stripes data, with no copy and no parity.

Which of these can a processor read fastest?
A) An NVMe drive
B) Main memory
C) Level 3 cache
*D) Level 1 cache
Why: Level 1 is the smallest cache, and the nearest to the core.

What is thermal paste for?
A) Gluing the processor in place
B) Insulating the pins
*C) Carrying heat to the heat sink
D) Damping the fan's noise
Why: It fills the tiny air gaps between the two surfaces.

At best, how long does a 100 megabyte file take over a 100 megabit link?
A) 1 second
*B) 8 seconds
C) 80 seconds
D) 100 seconds
Why: A byte is eight bits.

Which RAID levels use parity? (Choose two.)
A) RAID 1
*B) RAID 5
*C) RAID 6
D) RAID 10
Why: RAID 1 and RAID 10 keep whole copies instead.

# Databases (15%)

Which SQL clause filters groups after they have been aggregated?
A) WHERE
B) ORDER BY
*C) HAVING
D) LIMIT
Why: WHERE filters rows before they are grouped.

What does a foreign key ensure?
*A) That a value refers to a row that exists
B) That a column is unique
C) That a column is encrypted
D) That rows stay in order
Why: This is called referential integrity.

Which query lists every customer, including those who have no orders?
A) customers INNER JOIN orders
*B) customers LEFT JOIN orders
C) customers RIGHT JOIN orders
D) customers NATURAL JOIN orders
Why: A left join keeps every row of the table on its left.

A transfer either updates both accounts or updates neither. Which ACID property is this?
*A) Atomicity
B) Consistency
C) Isolation
D) Durability
Why: An atomic transaction happens wholly or not at all.

What is the usual cost of adding an index to a table?
A) Slower lookups
B) Lost rows
C) Weaker constraints
*D) Slower writes
Why: Each write has to update the index too.

A column holds 4, NULL and 8. What is its AVG in SQL?
A) 4
*B) 6
C) 12
D) NULL
Why: Aggregates skip nulls.

What is the main aim of normalizing a database?
A) Faster backups
B) Fewer tables
*C) Less duplicated data
D) Stronger encryption
Why: A fact that is stored once cannot disagree with itself.

Which statements end a transaction? (Choose two.)
A) BEGIN
*B) COMMIT
C) SAVEPOINT
*D) ROLLBACK
Why: COMMIT keeps its changes, and ROLLBACK undoes them.
