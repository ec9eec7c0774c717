# Words that suit the brand
tonight inside
Invite
sparkle
