<?xml version="1.0" encoding="UTF-8"?>
<book xmlns="http://docbook.org/ns/docbook" version="5.0">
  <title>Rescue manual</title>
  <chapter>
    <title>Releasing passengers</title>
    <warning xml:id="drift" condition="drive=traction">
      <para>The car can run upward during <xref linkend="brake"/>.</para>
    </warning>
    <procedure>
      <step><para>Switch off and lock the main switch.</para></step>
      <step condition="controller=battery"><para>Disconnect the battery.</para></step>
      <step xml:id="brake" role="choice:move-car" condition="drive=traction,gearless">
        <para>Ease the brake until the car reaches a floor.</para>
      </step>
      <step role="choice:move-car" condition="drive=hydraulic">
        <para>Hold the lowering valve until the car reaches a floor.</para>
      </step>
      <step xml:id="open">
        <para>Unlock the door, and
          <phrase role="choice:door" condition="door=center,side">slide it open.</phrase>
          <phrase role="choice:door" condition="door=swing">pull it toward you.</phrase></para>
      </step>
    </procedure>
    <para>If the door jams in <link linkend="open">step 5</link>, call for help.</para>
    <para condition="controller=relay,battery">Write the rescue in the log book.</para>
  </chapter>
</book>
